# Notes

## Open questions about the spec
- **How do votes fade?** The spec only says "less as it ages". A vote here halves in worth every half-life, since that's the curve under which time alone never changes the order.
- **Is the margin a share or an amount?** It's a share of the holder's score, so it means the same on a busy day and a quiet one. Any story with a vote beats one with none.
- **Do pinned stories count toward the limits?** They do. Editors may pin past a limit, and then no other story of that publisher or topic is shown.
- **May a reader retract and vote again?** Yes, and the new vote is fresh. So a reader can keep one vote young, but never has two. A server that minds can send the first vote's time again.
- **Can votes and retractions arrive late?** They're taken in the order that they arrive, and a retraction isn't remembered. So a late copy of a vote that was retracted counts again. Refusing it would mean keeping the time of every retraction.
- **May a story pass a close rival, to get above one that it clearly beats?** No, so small leads can add up. With a 10% margin and 30 slots, the last story can have 15 times the score of the first, though 1.5 times was the worst seen in a simulated week. The other choice is to let a story drop below rivals that are within the margin.
- **Should a pin be blamed for a story that would be off anyway?** It is. With one low-scoring pin on a page of 30, the stories ranked 30th to 60th are all "crowded out by pins", though only the 30th lost a slot to it. The other choice is to call the rest outscored.
- **May a refresh read every story?** It does when the limits leave the page short, and votes wait for it. Avoiding that would take a ranking for each topic and publisher, which costs memory and slows every vote.
- **Can a story have several topics?** No. It has one publisher and one topic.

## Rules that must always hold
1. My vote for a story counts once, however often it's sent.
2. Retracting my vote removes exactly what it added, however long ago I cast it.
3. An older vote counts for less, and time passing never reorders stories by itself.
4. A story that I pinned is in the slot that I chose.
5. No story that isn't pinned takes a publisher or a topic over its limit.
6. A story on the page is only pushed off it, or passed on it, by a rival that's ahead by more than the margin.
7. The moves and the reasons that I'm given are true of the page that I'm given.

## Other rules that a user would notice
- Of two stories with the same score, the one that's already on the page comes first, or the one that was higher on it. Otherwise the greater id does.
- A story with no votes can be shown. A slot stays empty if every story that's left would break a limit.
- A story that joins the page starts at the bottom. A story climbs only while it beats the one just above it, so it can sit below a story that it beats, with a close rival between them.
- A story that's unpinned counts as being on the page, so the margin protects it.
- A pin, a lowered limit or a change of publisher or topic can push a story off the page whatever the margin. The lowest score in the overfull group goes.
- Publishers and topics are compared byte for byte, so the server should send one spelling of each.
- A retraction that arrives before its vote does nothing, so the server has to send each reader's actions in order.
- A vote that's dated after the library's `now` is refused, even by a microsecond, so a server whose clocks differ should send the earlier of the two times. A clock that's set back makes the reported scores read high, and changes nothing else.
- A pin to a slot that another story is pinned to is refused. Removing a story takes its pin off.
- A restored page is refused if it has a negative slot, a story twice or two stories in one slot. It may be longer than this page, or have stories that are gone.
- A story that's removed and put back before the next refresh still counts as being on the page, with no votes.
- A reason says what fills the room on this page. It doesn't promise that the story would be shown without that, since another might be ahead of it.
- A story that's within the margin is told which story it has to beat, which is called the holder. If several are in its way, that's the hardest one to beat. A story that has just joined the page isn't named until the next refresh, when the margin starts to protect it.
- A story that drops off the page gets a reason however low it scores, unless it was removed.
