"""Turns Python scripts into the subscriptions and steps of scripts.stet. Begin with survey.py."""
