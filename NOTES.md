# Notes

## Open questions
The brief is silent on these. Each says what the app does today.

- **What if new work would dirty something that's already clean?** The clean job has to be done again afterward, and so do any finished jobs that it would dirty in turn. If the new work is removed before it's done, they count as finished again.
- **Can a finished job be part of a loop?** Yes. It would have to be done again, so such a loop would never end either, and it's refused.
- **Who says whether a child's discovery needs an adult?** It needs one until a parent changes it, since a child may not know that mold takes bleach.
- **Is it for one family or many?** One server is one home.
- **Should it be in Japanese?** The screens are in English, as the brief is. Names and jobs can be written in any language.

## Rules that must always hold

### Who may see and do what
| | Visitor | Child | Adult | Parent |
|-|-|-|-|-|
| See the rooms, the jobs and who is doing them | | yes | yes | yes |
| Take a job, and finish it or hand it back | | not an adult's | yes | yes |
| Add a discovery, or remove their own until it's been taken or changed | | yes | yes | yes |
| Say that a job isn't done after all | | their own | their own | any |
| Take a job back from someone else | | | | yes |
| List, change and remove rooms, surfaces and jobs | | | | yes |
| Say that a surface has dried early | | | | yes |
| Add people, give roles, and start the next year | | | | yes |

### The work
1. Nobody is offered a job, or can take it, while its surface is drying.
2. Nobody is offered a job, or can take it, while unfinished work would dirty its surface again.
3. Jobs that would wait on each other forever are refused, and so is one that dirties the surface it cleans.
4. Two people never hold the same job.
5. A child is never offered an adult's job, and never holds one.
6. Nobody takes or finishes a job in someone else's name.
7. A room is never called finished while it has work left, is still drying, or would be dirtied by unfinished work.
8. Nobody outside the family sees or changes anything.
