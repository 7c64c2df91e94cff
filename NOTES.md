# Notes

## Open questions
- **Does the service hold or erase the files itself?** Taken as no. It keeps the inventory and
  decides. The firm's directory, eraser and vault ask it, and act on the answer.
- **May a container go while something in it is held?** Taken as yes, once that item has a confirmed
  copy. The item itself isn't cleared, and lives on as the copy.
- **Does a hold on one person reach her messages in a colleague's mailbox?** Taken as no. A person's
  hold covers what she owns. A hold on the matter alone reaches everybody's.

## Rules that must always hold
1. Nothing is cleared for erasure while any hold covers it, even one under a former name.
2. A departed person can't sign in, whatever is held.
3. A container is cleared only when everything in it is cleared or has a confirmed copy.
4. Nothing is cleared while its owner works here, or before its retention period is over.
5. A reviewer sees only what their hold covers, and only until their grant or the hold ends.
6. Only what is cleared can be recorded as erased, and that record is never lost.
