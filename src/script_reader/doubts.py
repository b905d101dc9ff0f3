"""The wording of each line under "The report may be incomplete"."""

WHICH_FUNCTION = "can't tell which function is called here"
WHICH_HANDLER = "can't tell which handler is subscribed here"
WHICH_ANNOUNCED = "can't tell which event is announced here"
WHICH_SUBSCRIBED = "can't tell which event is subscribed to here"

WHEN_GENERATOR_RUNS = "can't tell when this generator runs"
WHEN_METHOD_RUNS = "can't tell when Python calls this method"
TOO_MANY_CALLS = "there are too many calls to follow, so this one may repeat any number of times"

DECORATOR_ANNOUNCES = "the events that this decorator announces aren't followed"
HOW_DECORATOR_CALLS = "can't tell how often this decorator calls its function, or with what"

HOW_MANY_OBJECTS = "can't tell how many objects subscribe this"
ON_EACH_ROUND = "a loop subscribes this on each round, but it's counted once"
ON_EACH_RUN = "a handler subscribes this each time it runs, but it's counted once"


def whose(method_name):
    return f"can't tell whose {method_name}() is called here"
