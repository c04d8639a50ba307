# Notes

## Open questions about the spec
- **What if a move leaves a grant with a place that its request doesn't ask for?** Trim a request for
  `Europe` to Ireland, and move Ireland to World. Or grant `Europe (except France; Paris)`, which is saved
  as `Europe (except France)`, and move Paris to Europe. The register can't tell that from a row that was
  edited to give more than was asked for, so the load stops, and names the request. The other way is to
  open, and no longer check a saved grant's regions against its request.

## Rules that must always hold
1. A client who was promised sole use never shares it: an exclusive grant never overlaps another
   client's grant for the same tune family, industry, place and day. A region includes all the
   regions inside it, other than its exceptions.
2. I'm shown every promise that a request would break, and a request that breaks none can be granted.
3. Every offer passes the same checks as a new request, and so do the later dates. Neither an offer nor
   a trim gives more than was asked for.
4. If any place that was asked for, listed or not, is free on any day that was asked for, some offer
   has it.
5. A grant is never lost or changed, whether by a later decision, a crash or a second copy of the
   program.
6. An offer summary never promises what the register doesn't hold, however I came to accept the files,
   and never names another client.
7. A grant adds only itself to the register, and a hold or a refusal adds nothing. Before a grant, I'm
   warned of every waiting or held request that it would block.
8. No decision is saved while a contract or grant has shrunk and I haven't accepted that loss, even after
   a crash or with a second copy running.
9. A licence never gives, blocks or promises a place that it excepts, even after a restart.
10. The later dates have just as many days as were asked for. They grant and reserve nothing, and don't
    change the offers or their numbers.
11. Saving one decision never changes the regions of another.
12. No start, reload or y deletes what I typed around a summary, so long as its decision stands and it
    doesn't promise too much.
13. Moving a region never makes an untouched request count as changed, if its row of the register has the
    regions as they were typed. Every decision saves them so.

## Other rules
- A licence covers both its first and its last day. 9999-12-31 means forever, so nothing starts then.
- A client's own grants never block its requests, and non-exclusive grants never block each other.
- A request for sole use is blocked by another client's non-exclusive grant too.
- A hold reserves nothing. It parks the request, which stays in the queue.
- Contracts that overlap stop the load, even if the overlap is in the past. The pairs are named.
- A tune has one parent. A family is an original and all that descends from it, so cousins block each
  other.
- A region is directly inside at most one other, so regions can't partly overlap. Industries don't nest.
- No key takes a grant back. Delete its line from register.csv and its summary, and accept the loss.
- Names are compared without regard to case, or to spaces at either end. Any other difference in a
  client's name makes it another client.
- A region may have places that aren't listed, so all of its listed regions don't add up to it.
  `France (except Brittany; Paris)` is the rest of France, which can be granted and can block.
- The load stops for an exception that isn't listed, isn't inside its region or is that region, for an
  empty, unclosed or nested list of exceptions, and for a listed region with "(except" in its name.
  A name may have other brackets. If two names differ only by a last ")", a list that could end at
  either bracket is refused.
- Places are written with the fewest names, in the order of the rows of regions.csv. Retyping them in
  another way changes nothing.
- A row of register.csv gets those words in `regions` when its own decision is made, and in `asked_regions`
  too if its request has left requests.csv. Other decisions leave both as they are, in their order and case
  too, even if they were typed by hand. The screen and a summary that's written again use the fewest names.
- A grant that loses a region which its request names, as `France; Paris` can, is then shown as trimmed.
- Each offer has every place that was asked for and is free for all of its days. An exception that
  wasn't in the request counts as "fewer regions".
- In a trim, a region is wholly ticked if all that was asked for of it is. Space then unticks it and all
  that's inside it, and otherwise ticks all that was asked for of it. What the request excepts has no row.
- Offers stay within the dates that were asked for. Those that give up the fewest kinds of thing come
  first, and then the longest. Giving up sole use is offered only where it frees more.
- A blocked request that's waiting, held or declined shows "In full later", with the first later dates
  on which all of it is free. There are none if it has no end, or if they'd run past 9999-12-30, as they
  would after a licence with no end. Dates that run into another licence are put off again until they're
  free. They aren't an offer, so they have no number and no key.
- The question about an offer says which it is, as "offer 10 of 12". A further digit extends that number
  if there is such an offer, and otherwise does nothing.
- Today's date blocks nothing. A grant that starts in the past gets a warning.
- A request's id is unique and at most 64 bytes long, since it names a file. Contracts may share an
  id, so that one for several tunes or industries can take a row for each.
- A decided request stays in the register after it's removed from requests.csv. If it's changed there,
  a held or declined one is waiting again, and a granted one is a mistake that stops the load.
- The old summary of a request that's waiting again is removed at that load, and so is a request's
  summary that's addressed to another client. If it can't be removed, the load stops.
- A link that leads out of the folder isn't followed, and stops the load.
- If any file has changed since it was loaded, a decision isn't made, and the files are loaded again.
- The summary of an unchanged hold or refusal is a dated letter, and isn't kept up to date. It lists the
  offers as they were when it was written, and ends with the later dates, if there were any. A grant's
  summary never has those.
- A new summary of a non-exclusive grant ends "This grant does not give sole use.", and says nothing of
  other clients. One with the earlier wording stays valid.
- The summary of a grant with exceptions says "The excepted places are not granted.", and doesn't say
  that every place inside a region is included.
- A summary that's missing is written again at the next load or decision. One that's there doesn't
  follow its row of register.csv, so delete it after editing that row.
- The load stops, and so does a decision, if a summary in offers/ promises anything that its request's
  row of register.csv doesn't grant, or names a tune, industry or region that's no longer listed.
- A summary's family is the one that the tune it names is in now, so a new original above that tune changes
  nothing. If that tune is no longer listed, even through a rename, the summary promises too much.
- The rows that share a contract's id count together, so splitting or joining them loses nothing. A
  contract never stands in for a grant of the same id, or a grant for a contract.
- A licence covers its tune's whole family and every place inside its regions, so it shrinks if any of
  those is deleted or renamed.
- A new exception is a loss, and so is a place that's moved into one. Dropping an exception isn't.
- A newly listed place counts as having been an unlisted part of the region that it's put in. So listing
  Lyon and excepting it from France in one edit is a loss, and so is renaming an exception.
- A loss is worded by what was inside what before the edit.
- While losses are shown, no summary is written. If another copy has saved accepted.json since they
  were loaded, y accepts nothing, and the files are loaded again.
- y writes again each summary whose tune has left the family that it promises, whichever losses were listed.
  It leaves one alone if the files have been put right since it asked.
- A damaged accepted.json stops the load. If it can't be saved, the folder opens with a warning, and
  no decision or summary is saved until it can be. Deleting it accepts the files as they are at the next
  start, but not at a reload.
- The load stops if register.csv has an extra column, which a save would drop.
- The exit code is 0 after q or n, 1 for mistakes in the files or no terminal, 2 for a wrong command line
  or time zone, and 130 after Ctrl-C.
