# Notes

## Open questions
- **How near is too near?** The spec gives no distance. A plan starts at 3 m, which takes in a whole
  round table and the near side of the next one, and the couple can change it.
- **What does "prints" mean?** It's taken as plain text that is ready for a printer.

## Rules that must always hold
1. Every guest is in exactly one chair or on the unseated list, even after tables are joined, moved
   or deleted. No two guests share a chair.
2. Nobody loses a seat while their chair is still standing.
3. Long tables that are pushed together are one table, with no chairs at the join. No chair stands
   in a table, in a wall or on another chair.
4. Two people who are best kept apart get a warning exactly when their chairs are too near, whichever
   tables those belong to.
5. The meal counts add up to the number seated.
6. Our work isn't lost: the plan reopens as we left it, and a file that can't be understood is never
   overwritten.
