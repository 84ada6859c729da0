# Reviews

## 2027-01-07, at d581f33
Two bugs, both in which swaps lapse. In each, `SwapIn` returns no error and the editor's choice is lost.

In the cases below, the margin is 10%, a publisher may have one story, each story has its own topic, and each vote is cast now by a different reader. "1:52" is story 1 with 52 votes.

### Bugs
**1. A good swap is lost because of another swap that doesn't act either.**
- *Input.* Two slots. Stories 1:52 (Times) and 2:0 (Post) are one event. Stories 3:50 and 4:0, both from the Post, are another. The page is 1, 3. Swap in 2 and 4, in either order, and refresh.
- *Right answer.* 1, 4. The swap of 2 should lapse, as it does by itself. Story 4 only needs the room that 3 hands over, and swapping in 4 alone gives 1, 4. So the ticket has it shown, and once the other swap is gone, neither of NOTES.md's two grounds for a lapse is true of it. NOTES.md's order of trying swaps can be read to allow the loss, but an editor wouldn't accept it.
- *What it did.* 1, 3, with no moves. Both swaps were used up.
- *Another input.* Four slots, two stories per publisher and one per topic. Stories 1:53 (Times) and 2:0 (Post) are one event, and 3:52 (Herald) and 4:0 (Post, sport) are another. There are also 5:50 (Post) and 6:49 (Sun, sport). The page is 1, 3, 5, 6. Swapping in 2 gives 2, 3, 5, 6, and swapping in 4 lapses. Swapping in both should give 2, 3, 5, 6, and gave 1, 3, 5, 6.

**2. A swap lapses to save a story that drops off at that refresh anyway.**
- *Input.* Two slots. Stories 1:52 (Times) and 2:0 (Post) are one event. There are also 3:50 (Post), 4:0 (Post) and 5:10 (Herald). The page is 1, 3. Give story 4 56 votes, swap in 2, and refresh.
- *Right answer.* 2, 5, with 4 within the margin of 2. NOTES.md lets a swap lapse for a story that would be left off "only because" of it, and 3 is left off with no swap too, since 4 beats it. If 4 is from another publisher, the swap does act. The right page shows no story that beats 3, so the fix has to say how rule 6 reads here.
- *What it did.* 1, 4, so neither 2 nor 3 is shown. A shared topic does the same.

### For the owner to decide
I tried each of these, and each works as it's documented.
- **Should the server be told that a swap lapsed, and why?** Swapping in a story whose publisher has a limit of 0 returns no error. The next page has no moves, and only says that the story is covered. An editor can't tell what to change.
- **Should a swap survive the removal of the story that it replaces?** One slot, and 1:30, 2:20 and 3:10 are one event. The page is 1. Swap in 3, and remove 1, as an editor might with a wrong report. The swap is dropped, and the page is 2, which nobody chose.
- **May a swap change which story a pin pushes off?** Two slots. Stories 1:52 (Post) and 2:0 (Herald) are one event, and there are also 3:50 (Times) and 4:0 (Post). The page is 1, 3. Pin 4 to slot 0, and it's 4, 3. With 2 swapped in as well, it's 4, 2, so the swap costs 3 its place without beating it by the margin. README.md said that this couldn't happen.
- **Is a stall of half a minute acceptable?** With a million stories and limits that leave the page short, a refresh took 0.5 s. With all 29 entries swapped, one of them for a story with no votes, and 26 lapsing, it took 29 s. Votes wait for it.
- **Do the owner's earlier answers still stand?** A late copy of a retracted vote counts again, and so does a vote that arrives after its own retraction. A vote that's dated a microsecond ahead is refused. A page of 30, each story 9% ahead of the one above it, stays as it is, with 100 votes at the top and 1,217 at the bottom.

### What I tried
All of it went through the Go package and a release build.
- 53,000 random refreshes with swaps, under tight limits and with close scores. I compared each with the page that restoring the swapped places gives. In 97 tries, a swap that had lapsed could be added to those that acted, and cost no story from the last page a place that it had kept. The bugs above are of that kind. No page moved on a second refresh.
- Half-lives from 1 µs to 292 years, times at both ends of the range, clocks set back, the largest settings and ids, and empty, NUL and 64 KB names. Scores matched the formula, and nothing panicked.
- 64 goroutines at once under constant garbage collection, 20,000 open front pages, and 800,000 stories added and removed, during which memory stayed flat.
- Ids that differ only in their high bits, a page of 20,000 slots (0.2 s) and an event of 10,000 stories (6 s to group, and 1 ms a vote).

### What's called proved
- The claims on `refresh` get the margin, the pins, the limits and the last page from `FrontPage.contest`, as the code does. In a copy where it passes a margin of 0, or no pins, `stet prove` still passes. The tests catch both.
- The claims let every swap lapse at any refresh where a story drops off the page. The model in tests/model.tests tries swaps by the same steps as the code, so it doesn't catch the two bugs.

## 2027-01-07, at 9d86152
I found no new bug. The code hasn't changed since the review above, so its two bugs are still open. This one looked at holders, restarts, pins and events, and at the library inside a Go server.

Unless a case says otherwise, the half-life is an hour, the margin is 10%, the limits are wide, each story has its own publisher and topic, and each vote is cast now by a different reader.

### For the owner to decide
I tried each of these. The first five follow from NOTES.md or README.md, and the last isn't mentioned there.
- **Should one vote under a wrong clock be able to hold the top?** One slot, with 2:1000. The server's clock runs a day ahead for one vote for story 1, and is then put right. Story 1 scores 16,777,216, and is still the page 13 hours later, though story 2 gets 1,000 more votes each hour. NOTES.md says that setting the clock back only makes scores read high. Nothing gives a warning, or says which vote to retract.
- **Should a publisher with a limit of 0 still be listed, and lend its votes?** Two slots, with 1:100 (Spam), 2:1 and 3:50. Stories 1 and 2 are one event, and Spam's limit is 0. The page is 2, 3. Story 2 leads with a score of 101, and lists the barred story as more coverage. An editor who uses that limit as a ban wouldn't expect either.
- **May a story beat the holder that it was given, and still be left off?** Two slots, and one story per publisher and topic. The page is 1:50 (Post, news). Add 2:52 (Times, sport) and 3:54 (Post, sport). The page is 1, 2, and 3 is told to beat 1. Give it two more votes, which does so. The page stays, and 3 is now told to beat 2. README.md's "told which story to beat" promises more than that.
- **Should a story that a pin pushes off be called outscored?** Two slots, and the page is 1:100, 2:50. Story 3:52 is within the margin of 2. Pin 4:0 to slot 0, and the page is 4, 1. Story 2 lost its slot to the pin and is "outscored", while 3, which had none, is "crowded out by pins". Unpin 4, and the page is 1, 3, so 3 has replaced 2 with a lead of 4%. Undoing a wrong grouping can cost a story its place in the same way.
- **Is 20 s to remove or rename a huge event acceptable?** An event had 1,000 stories and a million votes. Grouping it took 0.25 s, moving its stories to another name took 26 s, and removing them took 21 s. With 200 stories, each of those two took 4 s. Other calls can get in between stories.
- **Does the server vendor its modules?** README.md's example builds as it says, but not after `go mod vendor`, which leaves out the generated header: "lib/front_page.h: No such file or directory".

### What I tried
All of it went through the Go package and a release build.
- 150,000 random refreshes of small sites, with pins, events, retractions, removals, refiled stories, lowered limits and at most one swap. Each page was the same after a restart that sent everything in a random order. Scores matched the formula, the moves turned the last page into the new one, and no page moved with time alone.
- Changing one thing in those. More votes never lowered or dropped a story that was shown, and removing a lone newcomer that was left off never changed the page. With only votes and swaps coming in, no story was pushed off within the margin. Of 19,529 swaps, 4 did cost a third story its place within the margin. Three had a pin, as in the question above, and one followed a change that overfilled a group.
- Giving 14,483 stories just enough votes to beat their holders. At the next refresh, all but 10 were shown, or another story of their event was. Those 10 were kept off by a story that had just joined, as above.
- A rival that's ahead by exactly the margin, with 22 votes to 20, half of each cast 150 minutes before the rest. Rounding let it in for 280 of 1,000 starting times. README.md allows for that, and I don't count it.
- 180,000 rounds of refreshes, restores, regrouping, refused calls, and opening and closing a front page. Memory stayed under 10 MB.
- 48,000 short-lived threads under the CPU profiler, with recovered Go panics between calls, `Close` during other calls, and names whose bytes change after the call. Static, PIE and `cgocheck2` builds, and the demo.
- A million votes sent newest first, a reason for each of a million stories, and a restored page of a million entries. Each took about a second or less. Scores were right for votes 2^31 and 2^32 half-lives old.
