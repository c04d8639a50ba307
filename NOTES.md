# Notes

## Rules that must always hold
1. An exclusive grant never overlaps another client's grant for the same tune family, industry, place and
   day. A region includes all the regions inside it, but a licence never gives, blocks or promises a place
   that it excepts, even after a restart.
2. I'm shown every promise that a request would break, and a request that breaks none can be granted.
   Before a grant, I'm warned of every waiting or held request that it would block.
3. No offer, trim or grant gives more than was asked for. A saved grant is checked against its request at
   every load, even after a region has been moved.
4. Every offer passes the same checks as a new request. If any place that was asked for, listed or not, is
   free on any day that was asked for, some offer has it.
5. The later dates pass those checks too, and have just as many days as were asked for. They grant and
   reserve nothing.
6. A grant adds only itself to the register, and a hold or a refusal adds nothing. Saving one decision never
   changes the regions of another.
7. A grant is never lost or changed, whether by a later decision, a crash or a second copy of the program.
8. No decision is saved while a contract or grant has shrunk and I haven't accepted that loss, even after
   a crash or with a second copy running.
9. An offer summary never promises what the register doesn't hold, however I came to accept the files,
   and never names another client.
10. No start, reload or y deletes what I typed around a summary, so long as its decision stands and it
    doesn't promise too much.
11. Moving a region never makes an untouched request count as changed, if its row of the register has the
    regions as they were typed. Every decision saves them so.

## Other rules
**What blocks a request**
- A licence covers both its first and its last day. 9999-12-31 means forever, so nothing starts then.
- Two licences clash only if they're for different clients and at least one is exclusive. So a request for
  sole use is blocked by another client's non-exclusive grant too.
- Today's date blocks nothing. A grant that starts in the past gets a warning, and contracts that overlap
  stop the load even if the overlap is in the past. The pairs are named.
- A family is an original and all that descends from it, so cousins block each other.

**Names and regions**
- Names and ids are compared without regard to case, or to spaces at either end. Any other difference in a
  client's name makes it another client.
- A request's id is unique. Contracts may share an id, so that one for several tunes or industries can take
  a row for each. A tune, region or industry that isn't listed is a mistake.
- A region may have places that aren't listed, so `France (except Brittany; Paris)` is the rest of France,
  which can be granted and can block. A licence covers whatever any of its parts covers, so
  `Europe (except France); Paris` has Paris, and no more of France.
- The load stops for an exception that isn't listed, isn't inside its region or is that region, for an
  empty, unclosed or nested list of exceptions, and for a listed region with "(except" in its name. A name
  may have other brackets, but a list that could end at either of two is refused.
- Places are written with the fewest names, in the order of regions.csv, however they were typed. The one
  exception is register.csv. There a decision saves `asked_regions` as requests.csv words them, if the request
  is still there, and other decisions leave both of a row's cells of regions just as they're typed.

**Offers, later dates and trims**
- An offer stays within the dates that were asked for, and has every place that was asked for and is free on
  all of its days. Those that give up the fewest kinds of thing come first, and then the longest. Giving up
  sole use is offered only where it frees more, and a new exception counts as "fewer regions".
- The question about an offer says which it is, as "offer 10 of 12". A further digit extends that number
  if there is such an offer, and otherwise does nothing.
- A blocked request that's waiting, held or declined shows the first later dates on which all of it is free,
  so dates that run into another licence are put off again. They have no number and no key. There are none
  if the request has no end, or if they'd run past 9999-12-30, as they would after a licence with no end.
- In a trim, a region is wholly ticked if all that was asked for of it is. Space then unticks it and all
  that's inside it, and otherwise ticks all that was asked for of it. What the request excepts has no row.

**Decisions**
- A decided request stays in the register after it's removed from requests.csv. If it's changed there, a
  granted one stops the load, and a held or declined one is waiting again and loses its summary.
- If any file has changed since it was loaded, a decision isn't made, and the files are loaded again.
- If a region is moved, a hold or a refusal stands, and a grant is asked about for what it loses. A grant that
  loses a region which its request names, as `France; Paris` can, is then shown as trimmed.

**Summaries**
- A new decision on a request replaces its summary, and one that's missing is written again at the next load
  or decision.
- The summary of a hold or a refusal lists the offers, and ends with any later dates. A grant's has neither.
  A non-exclusive grant's ends "This grant does not give sole use.", and says nothing of other clients. One
  with exceptions says "The excepted places are not granted.", and not that every place is included.
- A summary is recognized as a whole: "Offer summary for", "Request" with its date, "Tune", "Industry", "Asked
  for" with its terms, and then "Granted" or the words that say it's on hold or declined. It may be wrapped at
  spaces and hyphens, and have its names in another case. In a file with no whole summary, the first lines that
  begin with those words are taken for one. Only .txt files are read, and if one has two whole summaries of its
  request, both are checked.
- A summary promises too much, and stops a load or a decision, if its request's row of register.csv doesn't
  grant all that it does, if it names a tune, industry or region that's no longer listed, or if the granted
  tune has left the family that it names. That family is the one that the named tune is in now, so a new
  original above that tune changes nothing. If the sentence about sole use has been reworded, any "the X family"
  after "Granted" counts, where X is a listed tune.
- If a whole summary's own greeting has another name, a hold's or a refusal's is removed and written again, and a
  grant's stops the load. The load also stops if a summary that has to go can't be removed.

**Losses**
- At each start and reload, every contract and grant, exclusive or not, is compared with the files that were
  last accepted. It has shrunk if it's gone, has another client or industry, or has lost its sole use, a day, a
  tune of its family or a place inside its regions. So a new exception is a loss, and so is a place that's moved
  into one. Adding or sorting rows, changing a name's case and widening a licence ask nothing.
- A newly listed place counts as having been an unlisted part of the region that it's put in, so listing Lyon
  and excepting it from France in one edit is a loss, and so is renaming an exception. A loss is worded by what
  was inside what before the edit.
- The rows that share a contract's id count together, so splitting or joining them loses nothing. A
  contract never stands in for a grant of the same id, or a grant for a contract.
- While losses are shown, no summary is written, and the arrows, Page Up, Page Down, Home and End scroll them.
  y accepts just those that are listed. It removes each summary or copy whose tune has left the family that it
  promises, whichever losses were listed, unless the files have been put right since it asked. If another copy
  of the program has saved accepted.json since then, y accepts nothing, and the files are loaded again.
- A damaged accepted.json stops the load. If it can't be saved, the folder opens with a warning, and
  no decision or summary is saved until it can be. A start without it accepts the files as they are, but
  a reload doesn't.

**Files and exit codes**
- The manager's files may have other columns, but no two with the same heading. The load stops for an extra
  column in register.csv, which a save would drop, and for a link that leads out of the folder.
- The exit code is 0 after q or n, 1 for mistakes in the files or no terminal, 2 for a wrong command line
  or time zone, and 130 after Ctrl-C.
