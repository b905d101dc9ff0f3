# Notes

## Open questions
- **Which event library do the scripts use?** The spec names none. Calls are recognized by their names, such as `emit` and `on`, and options add more. All the scripts are taken to share one bus, which hands each handler just what was announced.
- **Are the two sides of one `if` separate routes?** They can't both be taken, so the larger side counts, and not their sum. Otherwise a handler would be said to fire twice when it can't.
- **What is a guard?** Here it's a condition that could stop a loop on a later round. One that always holds for the loop's contents isn't a guard, and nor is one that only tests contents that the loop never changes.
- **How many times can a handler in a loop run?** It's reported as unbounded, even if the loop has a guard, unless the known contents show where the loop ends.

## Rules that must always hold
1. A handler that could act on my event is never missing from its cascade.
2. A handler whose condition contradicts the event's known contents is left out.
3. No handler runs more often than the report says, and every separate route to it is counted.
4. Every loop is cut and labeled, so the report always ends.
5. A loop that nothing can stop is reported as having no guard.
6. My scripts are only read. They're never run or changed.
7. If an announcement or a subscription can't be read, the report says so.
