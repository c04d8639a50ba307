# Is This Tune Free

A jingle house licenses the same melodies to many clients, and sometimes promises one of them sole use.
This full-screen program helps its manager keep those promises. It shows her each waiting request, the
promises that it would break and the parts that are still available. She grants, trims, holds or declines
it, and the program updates the register and writes an offer summary for the client.

## Try it
Build the program, and open a copy of the sample:

    stet build
    cp -r sample tmp/house
    tmp/main tmp/house

The first request, R-101, asks for sole use of Morning Bell Bossa for banking in Europe. It's blocked,
because two other banks have tunes of the same family there:

    Blocked by 2 licences
    × Harbor Bank was promised sole use of Morning Bell Brass (C-11)
      The overlap is France, 2027-03-01 to 2027-06-30
    × Lindenkasse was promised sole use of Morning Bell (C-12)
      The overlap is Germany, 2027-11-01 to 2028-02-29
    Still available
    1 Europe (except France; Germany), 2027-03-01 to 2028-02-29  fewer regions

Press 1 to take the first offer, y to grant it, and q to quit. Then read the client's summary:

    cat tmp/house/offers/R-101.txt

Under its greeting and date, it says:

    Tune       Morning Bell Bossa
    Industry   Banking
    Asked for  Europe, 2027-03-01 to 2028-02-29, exclusive
    Granted    Europe (except France; Germany), 2027-03-01 to 2028-02-29, exclusive

    This is less than was asked for: fewer regions.
    The first and last days are included.
    The excepted places are not granted.
    No other client may use a tune of the Morning Bell family in this industry, there and then.

## The keys
Each decision is saved as it's made. A grant, a trim or a refusal asks first, and you answer y or n.

| Key | What it does |
|-|-|
| ↑ ↓ | Chooses a row. After Tab, they scroll the details |
| ← → | Switches between the queue, the decided requests and the register |
| g | Grants a free request |
| 1, 2, … | Grants that offer. While it asks, ← and → step through all the offers |
| t | Trims by hand. Space ticks a region, Tab moves to the dates, and Enter grants |
| h, d | Holds the request in the queue, or declines it. Either can be decided again |
| r, q | Reads the files again, or quits |

Under its offers, a blocked request may say "In full later", with the first dates on which all of it is
free. If the client wants those, change the request's dates.

## The files
You keep five CSV files in UTF-8, as in sample/, and the program never changes them.

| File | Columns |
|-|-|
| tunes.csv | `tune`, and `derived_from`, which is blank for an original |
| regions.csv | `region`, and `inside`, which is blank for an outermost one |
| industries.csv | `industry` |
| contracts.csv, requests.csv | `id`, `client`, `tune`, `industry`, `regions`, `start`, `end`, `exclusive` |

Write dates as `2027-03-01`, an open end as `forever`, and `exclusive` as `yes` or `no`. Separate regions
with `;`. Any of them may have exceptions, as in `North America (except Canada; Texas); Spain`.

The program keeps the rest. `register.csv` has a row for each decision, and its grants count just as
contracts do. `offers/` has the summaries, and you can type above and below one to make it a letter.
`accepted.json` remembers what has been promised.

### If the load stops
The message names the file, and the line of a mistake in a row. Correct it, and start again or press r.
If it says that a summary promises what the register doesn't, a grant may have been lost, so restore its
row of register.csv. If the register is right, remove the summary, and a decided request gets a new one.

### If it asks about losses
If your edits leave a contract or a grant with less than it had, the program lists each loss, and nothing
can be decided until you answer. If it was a slip, correct the files and press r. Press y to accept the
listed losses for good, or n to quit and be asked again. If a granted tune has left the family that its
summary names, y writes that summary again, without what you typed in it.

## Limits
**Decisions**
- **h asks no question.** It turns a refusal into a hold, and replaces the summary and all that you typed in it.
- **A slip in requests.csv can erase a hold or a refusal.** The next load removes its summary, and the next
  decision drops its row, so correcting the slip then brings neither back.
- A hold reserves nothing, and nor do the later dates.
- No key takes a grant back. Delete its row and its summary, and accept the loss.
- Correcting a held request's id leaves it in the queue twice, and the old id can still be decided.
- A held request that you change and then delete comes back with its old terms, if nothing was decided in between.

**Editing the lists**
- A tune has one parent, a region is directly inside at most one other, and industries don't nest. A
  request's id can have at most 64 bytes.
- A rename can't be told from a loss, so it asks too. It stops the load if a grant or a withdrawn request has
  the old name, and a hold or a refusal that has it is waiting again.
- A grant is always checked against what was asked for, even after a move. So the load stops if `Europe` was
  trimmed to Ireland and Ireland leaves Europe, until you move it back or correct the row.
- Moving an exception out of its region stops the load, even if an offer made that exception.
- A move can look like a change to a request whose regions were retyped after its decision, or saved by an earlier
  version. A hold or a refusal is then waiting again, and a grant stops the load until you copy the request's
  regions into its `asked_regions`.
- If two regions' names differ only by a last ")", granting an offer that excepts one can panic, and saves nothing.

**Summaries**
- A summary isn't kept up to date, so delete it after you edit its row. One that you empty stays empty.
- Rewording a grant's greeting, labels or terms can stop the load, and the message then blames the register.
  A file that has lost its "Request" or "Granted" line isn't checked at all.
- A summary that's written again while a region is misplaced can lose an exception, and so read as granting that place.
- Keep other files out of offers/. A .txt with lines that begin "Request" and "Granted" can stop the load, and
  so can an editor's dangling link.

**Size**
- With 20,000 contracts, 2,000 requests and 1,000 regions, it opens in about a second, and lists a loss for every
  contract in about two. Contracts for the whole world take several times as long, and one id with 2,000 such
  rows can take over a minute.

## What's proved
These hold for the contracts, requests and trees as they were read from the files.
- An exclusive contract or grant never overlaps another client's for the same tune family, industry, place and
  day. The check finds exactly the licences that block a request, and the queued requests that a grant would block.
- Every offer passes that check, and gives no more than was asked for. If one place or one whole region of a
  blocked request could be granted for a run of days, some offer has all of that. The search for offers can't crash.
- The later dates are the first after the request's own that have just as many days and pass the check.
- A request that isn't granted yet can be granted exactly when the grant clashes with nothing and gives no more
  than was asked for. No decision changes an earlier grant or another request, and the screen never submits one
  that would be refused.
- If a comparison finds no loss, each licence that it compared still gives its client all that it did. No
  decision is saved from a load that found a loss, or if the CSV files or accepted.json have changed since.
- A load enforces every grant that it reads from register.csv, and grants no other request. Only the register,
  accepted.json and files in offers/ are ever written or removed.
- A new summary has a "Granted" line only for a grant that the register holds, and promises sole use only for an
  exclusive one. It's the same whoever the other clients are, so it can't name them.

One rule is checked on every save, and it's proved that no save skips the check. The new register has to read
back as this decision and all those that still stand, with this request's regions as they were typed and no
other row's reworded.

## What's only tested
- Reading the files is only tested. That includes matching names, restoring holds and refusals, and what
  becomes of a decision when the lists are edited.
- Tests alone cover which licences are compared with accepted.json, newly listed places, and the list of losses.
- The screen, the keys, the order of the offers and the wording of regions and summaries are only tested, and so
  is making a safe file name from an id.
- Nothing is proved about which summaries are found to promise too much or are removed, so keeping what you
  typed is only tested.
- Crashes, power cuts, disk faults and a second copy of the program are simulated, to test that they lose no grant
  and leave no summary that the register doesn't back. The times above are measured.
