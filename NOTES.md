# Notes

## Open questions about the spec
- **Should a release that a crash cuts off be sent again?** The broker can't know who got a copy, and a second round would reach some galleries twice. For now it marks the release `interrupted`, and leaves that choice to the publisher.
- **Should a release still go out if the broker was down at its time?** For now it does, however late.
- **Should a gallery that was offline get its copy later?** For now it doesn't, and the record lists it as `missed`.
- **Among galleries beyond the cap, does the farthest go first?** For now they count as equal and take turns. Otherwise the slowest answer would always win first place, which is more than the cap allows.

## Rules that must always hold
1. No copy leaves before the release window opens.
2. No head start exceeds the cap, however slowly a gallery answers.
3. The farthest gallery is sent to first, so that the expected arrivals line up, and a few odd round trips don't change who is farthest.
4. Extra connections never earn a gallery an earlier copy.
5. Galleries with equal delays take turns going first across releases.
6. The publisher has a record of every planned and actual send, and nobody can change it.
7. Only the publisher can schedule a release, or learn of one before it's sent.
