# Notes

## Open questions
- **Can "Budget 2024" ever be a copy of "Budget"?** The spec says never to produce "Budget 2025", and also to go by the siblings. Here the siblings decide, so it takes "Budget" and over a thousand numbered copies of it before 2024 is read as a count.
- **Is a number after a copy word ever part of the name?** Here it isn't, so "Marketing copy 2024" is a copy of "Marketing". Reading it the other way would let labels pile up.

## What must always hold
1. A copy never gets a name that's in use, or the name of another copy in its batch, under my comparison.
2. A copy's name is never longer than my limit.
3. A copy of a copy has one marker, and not a pile of them.
4. A number that belongs to the name is never counted up: "Budget 2024" doesn't become "Budget 2025".
5. Shortening takes only from the base. The marker and the extension stay whole.
6. Items that shared a base still share one after I copy them together, and companion files get matching names.
