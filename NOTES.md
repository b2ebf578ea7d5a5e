# Notes

## Open questions
- SPEC.md doesn't say what becomes of a rider with nothing left. Here he crawls to the finish: nobody abandons, and there's no time limit.
- It doesn't ask for saved games, so there are none. A seed and the same lines of input replay a tour exactly.

## What must always hold
1. A rider gets shelter only from others in the same group.
2. A rider who can't hold his group's pace drops back.
3. Nobody spends more energy than he has.
4. Overall times are the exact sum of stage times, and the lowest total leads.
5. Burst refills on the road, but fatigue only eases overnight, and some of it carries into tomorrow.
6. A line that's refused changes nothing, and looking at the race doesn't change it.
