# Notes

## Open questions
- **Is a hidden bow always unsettled?** Sometimes no rival is near a hidden bow, so a judge could work out its place anyway. SPEC.md makes no exception, so the answer still says that the picture alone cannot settle it.
- **What about the boats around a hidden bow?** A bow in plain view has no certain place either if a hidden bow may have crossed on either side of it. SPEC.md is silent, and the answer calls that place unsettled too.

## Rules that must always hold
1. A place goes by the first time that the bow reaches the line. A paddle never wins or loses a place.
2. Boats that arrive in the same time column are tied, and no others are.
3. The answer never claims that the picture settles a place when the bow is hidden.
4. The picture agrees with the answer: every finisher is in it, and a bow first shows in the column that the answer marks.
5. The practice picture doesn't give the answer away.
6. A seed always gives the same race, and that race is close.
