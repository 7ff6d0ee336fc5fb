# Notes

## Open questions about the spec
1. **What gives way when a minimum can only be met by cutting into another?** Grants are
   indivisible. A tenant with a minimum of 4 processors may hold one grant of 10, or it may have
   borrowed processors with grants that also use memory inside its minimum. The spec says that
   preemption *never* cuts into a minimum, so such grants stay, in every resource that they use. The
   claim waits, and shuts others out, until someone releases.
2. **Does a group's minimum shield its members from each other?** I took it not to. Otherwise a team
   could never get its own minimum back from a sibling while their department is at its minimum.
3. **May a tenant have a larger minimum than its parent?** I took a minimum to be carved out of the
   parent's, so this is refused even if capacity is spare.

## Rules that must always hold
1. Nothing is handed out twice: grants, with those under notice, never add up to more than the
   capacity of any resource.
2. I'm never promised a minimum that can't be met together with everyone else's.
3. At each level, the next grant goes to the eligible tenant with the smallest weighted dominant share.
4. While I wait for something within my minimum, nobody gets ahead of me without such a claim.
5. I never lose a grant before I've had the full notice.
6. Preemption never takes me below my minimum for another tenant's sake.
