# Is This Tune Free

A full-screen clearance queue for a jingle house. It shows each waiting request with the promises of
sole use that it would break, and the parts that are still available. You grant, trim, hold or
decline it, and the program updates the register and writes an offer summary for the client.

    stet build
    cp -r sample tmp/house
    tmp/main tmp/house

| Key | What it does |
|-|-|
| ↑ ↓ | Chooses a row. After Tab, they scroll the details |
| ← → | Switches between the queue, the decided requests and the register |
| g | Grants a free request. Like a trim or a refusal, it asks first: y or n |
| 1, 2, … | Grants that offer. While it asks, a further digit extends the number, and ← and → step through all the offers |
| t | Trims by hand. Space ticks or unticks a region, Tab moves to the dates, and Enter grants |
| h, d | Holds it in the queue, or declines it. Either can be decided again |
| r, q | Reads the files again, or quits. Each decision is saved as it's made |

Under its offers, a blocked request says when all of it could run:

    In full later: 2030-01-01 to 2030-11-30

Those are the first later dates, of just as many days, on which no licence would block it. No key grants
them and nothing reserves them, so change the request's dates if the client wants them. A new summary of
a hold or a refusal ends with them too. There's no such line if the request has no end, if a licence with
no end is in the way, or if the dates would run past 9999-12-30.

## The folder
You keep five CSV files in UTF-8, as in sample/. The program never changes them. It ignores other
columns, but no two may have the same heading.

| File | Columns |
|-|-|
| tunes.csv | `tune`, and `derived_from`, which is blank for an original |
| regions.csv | `region`, and `inside`, which is blank for an outermost one |
| industries.csv | `industry` |
| contracts.csv, requests.csv | `id`, `client`, `tune`, `industry`, `regions`, `start`, `end`, `exclusive` |

Separate regions with `;`. Write dates as `2027-03-01`, and an open end as `forever`. `exclusive` is
`yes` or `no`. A mistake, such as a name that isn't listed, is reported with its file and line.

Any region may be followed by exceptions, as in `North America (except Canada; Texas); Spain`. That
part covers its region, unlisted places included, less each exception and all that's inside it. A
licence covers whatever any of its parts covers, so `Europe (except France); Paris` has Paris, and no
more of France. However you type them, the program shows and grants the same places in the same way:
with the fewest names, in the order of regions.csv.

The program keeps `register.csv`, which has a row for each decision, and `offers/ID.txt`. Grants in
the register count just as contracts do, so there's no need to copy them across. If you change a
held or declined request, it's waiting again, and its old summary is removed. A row's regions are
written when its own decision is made, and other decisions leave them as they're worded.

## Correcting the lists
The register keeps the regions that were asked for as you typed them. So if you move a region, a hold or
a refusal stands, and a grant is asked about for what it loses. There are two limits:
- A move can't be told from a change if the register and requests.csv word the request differently, as
  `Europe` and `Europe; Ireland`. That's so of a row that an earlier version saved with the fewest names,
  and of a request that you've retyped since its decision. If the move sets the two apart, a hold or a
  refusal is waiting again, and a grant stops the load until you copy the request's regions into its
  `asked_regions`.
- The load stops if a move leaves a grant with a place that its request doesn't ask for, as when `Europe`
  was trimmed to Ireland and Ireland leaves Europe. It also stops if an exception leaves its region.

If you correct the name of a tune, a region or an industry in its list and in requests.csv, a held or
declined request that uses it has changed, so it's waiting again. If a grant uses it, or a request that's
gone from requests.csv, the load stops, names the request and says what to do.

## Typing in a summary
Lines above and below a summary are yours, whatever words they begin with. You can wrap the summary at
spaces and hyphens, and change the case of its names. No start, reload or y touches the file while its
decision stands, unless it promises too much or is addressed to another client. A new decision on that
request replaces it.

A summary promises too much if the granted tune has left the family that it names. If there are losses to
accept, y writes it again. Otherwise the load stops until you remove it, and then it's written again.

A summary is recognized as a whole: "Offer summary for", "Request" with its date, "Tune", "Industry",
"Asked for" with its terms, and then "Granted" or the words that say it's on hold or declined. These are
the limits:
- If you've reworded those so that the file has no whole summary, it's never removed for its greeting.
  Its first lines that begin with those words are taken for the summary's, even if they're yours. If they
  grant what the register doesn't, or can't be read, the load stops. With no "Request" or no "Granted"
  line, the file isn't checked.
- If you've reworded or deleted the sentence about sole use, the summary promises too much just if
  anything after "Granted" says "the X family" of a listed tune X in another family.
- Another name in a whole summary's own greeting makes it another client's. A hold's or a refusal's is
  then written again, and a grant's stops the load.
- If a file has two whole summaries of its request, what each of them grants is checked.

## When a promise shrinks
At each start and reload, the files are compared with those that last loaded and were accepted, which
the program keeps in `accepted.json`. A folder without that file opens, and is watched from then on.

A contract or grant, exclusive or not, has shrunk if it covers fewer tunes, places or days than it did,
has lost its sole use, has another client or industry, or is gone. So a new exception is a loss, and so
is a place that's moved into one. Each loss is listed with its id and client, and nothing can be
decided until you answer.

| Key | What it does |
|-|-|
| ↑ ↓, Page Up, Page Down, Home, End | Scrolls the list |
| y | Accepts just the losses in the list, for good. A summary that would then promise too much is written again, and any copy of it in offers/ is removed |
| r | Reads the files again, after you've corrected them |
| n, q | Quits and accepts nothing, so the next start asks again |

Adding or sorting rows, changing a name's case, dropping an exception and widening a licence ask
nothing. **A rename can't be told from a loss, so it asks too.**

## What's proved
These hold for the contracts, requests and trees as they were read from the files. Places that aren't
listed count too: France has Brittany, Paris and the rest of France.

**The check**
- An exclusive contract or grant never overlaps another client's for the same tune family, industry,
  place and day, where a region includes every region inside it, other than its exceptions.
- The check finds exactly the contracts and grants that a request would clash with. It also finds a
  grant's rivals, which are exactly the waiting and held requests that it would block. An excepted
  place blocks nobody.
- Rewriting a list of regions with fewer names doesn't change which places it covers, as long as
  regions.csv stays as it is. `Europe; Ireland` is granted as `Europe`, so it loses Ireland if you move
  that out of Europe.

**Offers**
- Every offer passes the same check as a new request, and gives no more than was asked for.
- Nothing that's free is left out. If a blocked request could be granted just one place or one whole
  region for a run of days, then some offer includes all of that, with sole use if that could be given.
- Each offer has every place that was asked for and is free on all of the offer's days.
- The search for offers can't crash.

**Later dates**
- They start later than the request, have just as many days, and end by 9999-12-30. Every licence that
  blocks the request ends before they start, and the request would pass the check with those dates.
- If a blocked request has any such dates, the earliest are found. A request that's free or has no end
  gets none.

**Decisions**
- A request that has been granted can't be decided again. Any other can be held or declined, and can be
  granted exactly when the grant clashes with nothing and gives no more than was asked for.
- A grant adds only itself to the register, and a hold or a refusal adds nothing. No decision changes
  an earlier grant, another request, or the tunes, regions and industries.
- The screen never submits a grant, an offer or a trim that would be refused. The blockers, offers,
  later dates and rivals that it keeps for a request are never left over from before a decision or a load.

**Promises that shrink**
- If no loss is found, each contract and grant still gives its client every tune, place and day that it
  did, in the same industry, and with sole use if it had that. What it gave before comes from
  accepted.json. Reading that back, choosing what to compare, and allowing for newly listed places are
  only tested.
- A load only updates accepted.json if it finds no loss, or has nothing to compare with. y accepts the
  files as they were when the losses were shown, and only if accepted.json hasn't changed since.
- No decision is saved from a load that found a loss.

**The files**
- Just before a decision is saved, the CSV files and accepted.json are read again, and it's only saved
  if none has changed. The request's old summary is removed first, and the new one is written last.
- Loading enforces every grant that's read from register.csv, and grants no other request. Restoring
  holds and refusals is only tested.
- The only files that are written or removed are the register, accepted.json and those in offers/. A
  summary is saved under its own request's name. Making a safe file name from an id such as `../x` is
  only tested.
- Nothing is proved about which summaries a load or y removes, so keep your own notes outside offers/.

**Summaries**
- A "Granted" line is only written for a grant that the register holds for that request, and a promise
  of sole use only for an exclusive one.
- When a hold's or a refusal's summary is written, the parts that it lists as available could be
  granted, and it has the later dates, if there are any. A grant's summary has no later dates.
- A summary is the same whoever the other clients are and whatever their licences are called, so it
  can't name them. Its offers and later dates do show where and when a tune isn't free.
- No load opens the queue, and no decision is saved, unless the summaries have been searched for a family
  that the granted tune has left, and none was found. That search is only tested.

Putting a summary's terms and dates into words is only tested. The proofs say nothing of what's done to
the files by hand. A summary isn't rewritten when you edit its row of register.csv or move a region.

## What's checked on every call
Before the register is saved, its text is read back, and has to give just this decision and all the
earlier ones that still stand, with their regions worded as they were. This decision's row has to have
the regions that were asked for as requests.csv words them, if the request is there. It's proved that no
save skips this. If it failed, no file would be touched. A hold or a refusal no longer stands once its
request has changed, so the next save drops its row.

## What's only tested
- Turning the files' rows into trees, contracts, requests and decisions, and matching names. That
  includes reading exceptions, and refusing those that are wrong.
- That the same places are written in the same way, with the fewest names and in your order, and that a
  decision writes its own row so.
- What the screen draws, what each key and tick does, and which row is selected.
- The order of the offers, and that no two are alike.
- The wording of the summaries, that a missing one is written, and that an old one is still removed
  after its request's id has been respelled in another case.
- That a changed request's old summary is removed, and that y writes again one that promises too much.
- That a summary is found whatever is typed around it and however it's wrapped, and that it's kept.
- That a decision stands when a region is moved, and what happens to one when a name is corrected.
- That every licence that has shrunk is in the list, that no other is, and the wording of each loss.
- That crashes, power cuts, disk faults and a second copy of the program lose no grant, leave none
  unwatched, and leave no summary that the register doesn't back.
- That a summary which promises more than register.csv holds stops a load or a decision.
- Size. With 20,000 contracts, 2,000 requests and 1,000 regions, it opens in about a second, even if
  one request is blocked by 1,000 licences in different places. Listing a loss for every contract
  takes about two, as it does if every one gains exceptions.
