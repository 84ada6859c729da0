# Notes

## Open questions about the spec
None.

## Rules that must always hold
1. My vote for a story counts once, however often it's sent.
2. Retracting my vote removes exactly what it added, however long ago I cast it.
3. An older vote counts for less, and time passing never reorders stories by itself.
4. A story that I pinned is in the slot that I chose.
5. No story that isn't pinned takes a publisher or a topic over its limit.
6. A story on the page is only pushed off it, or passed on it, by a rival that's ahead by more than the margin. An editor's swap may give its place to another story of its event.
7. The moves and the reasons that I'm given are true of the page that I'm given.
8. I'm only told that pins crowded a story out if it would be shown with no pins and no margin.
9. Every score that I'm given is a finite number.
10. A story that isn't pinned is never shown with another story of its event.
11. I count once toward an event, however many of its stories I vote for.
12. Scores depend only on the standing votes and on which stories are together now. Undoing a wrong grouping leaves no trace in them.
13. A swap changes no vote, score, event or pin.
14. A swap acts on one refresh at most.
15. My swap never lapses if it could act together with those that do.
16. What I'm told about a swap that lapsed is true of the page that I'm given.

## Other rules that a user would notice
- A vote halves in worth every half-life.
- The margin is a share of the holder's score, so it means the same on a busy day and a quiet one. Any story with a vote beats one with none.
- A story has one publisher and one topic, and is in one event at most. A story that's in none counts as an event by itself.
- A story can be put in an event, moved to another or taken out at any time. Repeating such a call changes nothing, and an unknown story is refused. A story keeps its event when its publisher or topic changes, and leaves it when it's removed.
- A story's *own score* comes from its own votes. Its *score* is its event's, which counts each reader's latest standing vote for any of the event's stories. Latest goes by the time that a vote was cast, and not by when it arrived. The order, the margin and the reasons use the score.
- An event has a limit of one story, which works like a publisher's. If its best story has no room under its publisher or topic, the next one that has room is shown. Editors may pin several of its stories, and once any is pinned, no unpinned one is shown.
- The stories of an event tie, so the one that's shown keeps its place, and if two that are shown are put together, the higher stays. The margin protects just that story. If it goes, the others compete as newcomers.
- An editor can *swap in* a story. At the next refresh, it takes over the place of the highest story on the last page that's then in its event, and the margin protects it at once. It isn't pinned, so it can climb, sink or drop off, even at that refresh. The story that it replaces is listed and covered like the rest of the event. The moves, and which stories have dropped off, go by the page that was really shown.
- Of two swaps for one event, the later counts. Swapping in the story that would be replaced just cancels any swap that's waiting, so it does nothing for a shown story that's in no event.
- A swap is refused if its story is unknown, if no story of its event was on the last page, or if one is pinned. The first of those that's true is given.
- A waiting swap is dropped if its story leaves the event or is removed, if a page is restored, or if it would be refused at the time of the refresh, apart from the next rule. A pin that comes and goes before then doesn't drop it.
- A story from the last page that's removed while its event has a swap waiting still counts, for that swap alone, as one that it can replace. It hands over its place, and its room under the publisher and topic that it last had, but its votes go. Putting it back ends this. If the swap lapses, its place goes to nobody.
- A new swap never counts a removed story. If it's accepted, it cancels the waiting swap as usual, even one for the same story, and the removed story's place goes to nobody.
- A swap that *lapses* is used up, and the page is filled without it. The old story keeps its place and the margin.
- Whether a swap lapses is judged on the page that it would give. It lapses if that page wouldn't show its story. It also lapses if that page would leave off a story from the last page that would have room there, but for swapped-in stories that don't beat it by more than the margin and take its room under a publisher or a topic. Room that the replaced story had there is theirs to take, and so is their own if they were on the last page too.
- That holds even if, without the swap, a stronger rival would push that story off anyway. The swap's page would drop it and show nothing that beats it.
- The swaps of one refresh are tried together, so two events can trade publishers. If some should lapse, the one with the highest score does, or of two that tie the higher on the page, and the rest are tried again. Then, for as long as another could act with those that are left, with none of them lapsing, it acts too. If several could, the highest score goes first, and then the higher place on the last page.
- A page lists the stories whose swaps lapsed at that refresh and that it doesn't show, however few top scorers are explained. They go by the places that they'd have taken, from the top. A swap that was refused, canceled or dropped isn't listed, and nor is one whose story has itself become the one to replace.
- Each of those gets the first of these that's true of the new page: no story of its event is shown; its publisher has no room, not counting its own event's entry; its topic has no room, counted likewise; it would have kept another story off.
- An entry lists all of its event's stories that aren't shown, by own score and then greater id. Being listed uses no slot or limit, and isn't a move.
- Pinned stories count toward the limits. Editors may pin past a limit, and then no other story of that publisher or topic is shown.
- Of two stories with the same score, the one that's already on the page comes first, or the one that was higher on it. Otherwise the higher own score does, and then the greater id.
- A story with no votes can be shown. A slot stays empty if every story that's left would break a limit.
- A story that joins the page starts at the bottom. A story climbs only while it beats the one just above it. It may not pass a close rival, even to get above one that it clearly beats, since a steady page matters more.
- A story that's unpinned counts as being on the page, so the margin protects it.
- A pin, a lowered limit or a change of publisher, topic or event can push a story off the page whatever the margin. The lowest score in the overfull group goes.
- Publishers, topics and events are compared byte for byte, so the server should send one spelling of each. The empty name is a name like any other.
- Votes and retractions are taken in the order that they arrive, and a retraction isn't remembered. One that arrives before its vote does nothing, and a vote that follows one counts from the time that it's given.
- A vote that's dated after the library's `now` is refused, even by a microsecond, so a server whose clocks differ should send the earlier of the two times. A clock that's set back makes the reported scores read high, and changes nothing else.
- A score or an own score that's too large to report is given as the largest finite number that its type holds, on the page and among the stories left off. Stories are still ordered by their true scores.
- A pin to a slot that another story is pinned to is refused. Removing a story takes its pin off.
- A restored page is refused if it has a negative slot, a story twice or two stories in one slot. It may be longer than this page, or have stories that are gone.
- A story that's removed and put back before the next refresh still counts as being on the page, with no votes and no event.
- A story that's left off is "covered by" another if a story of its event is shown, and that comes before any other reason. It names the highest such story on the page.
- The *plain page* is the one that a refresh would give if nothing were pinned and the margin were 0. It has the same stories, events, votes, limits and waiting swaps, and breaks ties from the real last page. It isn't returned or remembered.
- If a story's reason is that pins and stories that score at least as much fill every slot, it's "crowded out by pins" when it's on the plain page. Otherwise it's "outscored", since such stories would take its room anyway, on the page or under a limit.
- Any other reason says what fills the room on this page. It doesn't promise that the story would be shown without that, since another might be ahead of it.
- A story that's within the margin is told which story it has to beat, which is called the holder. If several are in its way, that's the hardest one to beat. A story that has just joined the page isn't named until the next refresh, when the margin starts to protect it, unless it was swapped in.
- In counting the highest scorers that get a reason, an event counts once, at its best story, and brings in all of its stories. That count and the list of stories left off both go by score, then own score, then greater id.
- A story that drops off the page gets a reason however low it scores, unless it was removed. It doesn't bring in the rest of its event.
- A refresh may read every story when the limits leave the page short, and other calls wait for it.
