# Reviews

## 2027-01-07, of 4158c76
I ran the built program on a pseudo-terminal, and tried:
- 54 odd names, each as an id, client, tune, industry and region, through a hold, an offer, a grant and a restart
- files that were cut short, empty, not UTF-8, linked, or changed while open, and a house inside offers/
- notes typed in and beside summaries, and regions moved before and after a decision
- two copies granting rival requests at once, years 0000 and 9999, and screens down to 1x1
- test/large.py with 1,000 towns, 5,000 blockers, and 20,000 contracts for the whole world

I saw no double booking, lost grant or panic. I didn't try crashes or disk faults, which the tests simulate.

### Bugs, worst first
Each starts from a fresh copy of sample/.

**1. A line typed above a hold's summary can get the whole letter deleted, with no warning.**
- Input: hold R-104 and quit. Put these lines at the top of offers/R-104.txt, leave the rest, and start again.

      Offer summary for Dana Ruiz, Green Grocer
      Fee agreed by phone: $4,000

- Right answer: the file stays as it is. NOTES.md says that lines can be added around a summary. The request
  hasn't changed, and the summary still has its own line, "Offer summary for Green Grocer".
- What it did: it opened with no message, and replaced the file with a new summary. What was typed is gone.
  "Offer summary for your spring campaign" does the same.

**2. Moving a region undoes a refusal, or stops the load, if the request named it inside another.**
- Input: add `R-107,Volta Cars,Morning Bell,Cars,Europe; Ireland,2027-06-01,2027-12-31,yes` to requests.csv, and
  grant it. In regions.csv, move Ireland from Europe to World. Reload or restart.
- Right answer: it asks about "R-107 (Volta Cars) loses Ireland", as it does if the request was typed as `Europe`,
  or else it opens with Ireland kept. README.md says that each loss is listed, and NOTES.md that retyping the
  same places changes nothing.
- What it did: it stopped with "register.csv, line 2: R-107 has changed in requests.csv since it was granted".
  Nobody had touched requests.csv, and the message names neither Ireland nor regions.csv.
- Decline R-107 instead, and make the same move. With no message, it's back in the queue as waiting, and its
  summary is deleted. It should stay declined, or say why not, since its row of requests.csv hasn't changed.
- The load also stops so if `Brittany; Paris` is granted while Paris is inside Brittany by mistake, and Paris
  is then moved back.

**3. Ordinary lines around a summary stop the load, and the register is blamed.**
- Input: grant R-102, and put "Request taken by phone on Monday." at the top of offers/R-102.txt.
- Right answer: the folder opens, since lines can be added around a summary, and it promises no more than before.
- What it did: it exited with "offers/R-102.txt grants taken by phone on Monday., but register.csv doesn't.
  Restore that row, or remove the summary."
- "Tune approved by Dana.", "Industry contact: Dana" and "Granted by Dana on 7 January" stop it too. So does
  "Granted requests are invoiced monthly." under a hold's summary, which is then said to grant R-102. NOTES.md
  warns of "Request" and "Granted" lines at most, and not of the other two.

### For the owner to decide
These follow from NOTES.md or README.md, but could hurt. I saw each of them.
- **A summary that's written again can lose an exception.** Grant R-101's first offer, move Germany inside France,
  delete the summary and start. The new one grants `Europe (except France)`, so the client would read it as giving
  Germany, which is Lindenkasse's. Once Germany is moved back, the load stops until that summary is removed. The
  load stops the same way if y wrote the summary again. Should it use the register's words, as saves now do?
- **A slip in requests.csv can erase a refusal or a hold.** Decline R-105, mistype its start, reload, and hold R-101.
  R-105's summary and its row of the register are both gone, and correcting the date brings neither back.
- **A withdrawn request can come back with its old terms.** Hold R-105, change its start, reload, delete it from
  requests.csv, and reload. It's in the queue as held, with the start that it had before the change.
- **Other files in offers/ can stop the load.** A todo.txt with the lines "Request R-104 needs a call back" and
  "Granted R-102 on Monday" does, and so does the dangling link `.#R-102.txt` that Emacs keeps during an edit.
- **A summary that's been emptied stays empty,** with no warning.
- **Wide contracts are slower than README.md's figures.** With 1,000 regions and 20,000 contracts for World, a
  reload after one edit took 3 s, and listing a loss for each took 8 s. One id with 2,000 rows for World, all in
  one family and industry, took 71 s. I don't count that as a bug, since no house is likely to have it.

## 2027-01-07, of 05f6b3a
The code is as it was for the review above, so its bugs still stand, and I looked elsewhere. I ran the built
program on a pseudo-terminal, and tried:
- a kill and a disk error at each write, sync, rename, removal and lock of a start and a grant, 124 runs in all
- 1,000 random houses against a brute-force model, for the blockers, the later dates and the losses after an edit
- 600 houses with names made of quotes, brackets and formula signs, through a hold, an offer and a restart
- renames, trims followed by moves, y with summaries that had been edited, and a deleted accepted.json
- the trim box, dialogs taller than the screen, pasting, the mouse, signals, a closed terminal and six time zones
- 20,000 tunes with 20,000 contracts, and a request with 3,167 offers. No step took over 4 s

The faults and the random houses showed nothing wrong. I didn't try power cuts, or faults during y.

### Bugs, worst first
Each starts from a fresh copy of sample/.

**1. After accepted.json is deleted, a summary goes on promising a tune that's then granted to another client.**
- Input: grant R-102 and quit. In tunes.csv, make Open Road Synth an original. Delete accepted.json, as the
  message for a damaged one suggests, and start. Grant R-103's first offer.
- Right answer: R-102's summary is written again, as it is when y accepts the same loss, or else the load stops.
  Rule 6 of NOTES.md says that a summary never promises what the register doesn't hold.
- What it did: it gave no warning, and granted Volta Cars Open Road for Cars in Canada from 2027-06-01. Maple
  Auto's summary, for Canada until 2028-03-31, still says "No other client may use a tune of the Open Road family
  in this industry, there and then." A restart doesn't notice either.

**2. y deletes what was typed in a summary that doesn't promise too much.**
- Input: grant R-101's first offer and quit. In offers/R-101.txt, break the long last sentence after "industry,",
  as an editor that wraps lines would, and add the line "Fee 4000". Move Ireland from Europe to World, start,
  and press y.
- Right answer: the file stays as it is, as it does if the sentence isn't wrapped. It still promises sole use of
  the Morning Bell family, and NOTES.md says that such summaries keep whatever was typed in them.
- What it did: it replaced the file, and said only "The losses are accepted." The fee is gone.
- It does the same with no wrapping, if tunes.csv has since respelled the original as `Morning bell`, though
  names are compared without regard to case.
- It can also happen to a grant that lost nothing. Grant R-102, type a note in its summary, copy the grant into
  contracts.csv under the same id, and put Open Road under a new original. Load, delete that contract, and accept
  that it's gone. The note is gone too.

**3. Correcting a name that a held or declined request uses stops the load.**
- Input: decline R-105 and quit. Change `Mexico` to `México` in regions.csv and requests.csv, and start.
- Right answer: it asks about C-15, and R-105 is waiting again. README.md says that a rename asks, and that a
  held or declined request that's changed is waiting again.
- What it did: it exited with "register.csv, line 2: the region Mexico isn't listed". The folder won't open with
  the new name until the program's own file is edited by hand, for a row that grants nothing.
- Correcting a misspelled industry that only a held request uses stops it in the same way.

**4. Moving a region that was granted by a trim stops the load, with a message that explains nothing.**
- Input: trim R-101 to Ireland alone, grant it, and quit. Move Ireland from Europe to World, and start.
- Right answer: the folder opens. R-101 still has Ireland, so it has lost nothing, and it overlaps nobody.
- What it did: it exited with "register.csv, line 2: that's more than was asked for", which names neither R-101,
  Ireland nor regions.csv. I got it to open by falsifying what the client had asked for, in both register.csv
  and requests.csv. Unlike bug 2 of the review above, the request was typed with the fewest names.

### For the owner to decide
These follow from NOTES.md or README.md, or are unlikely, but could hurt. I saw each of them.
- **One h can erase notes or undo a refusal, with no question.** On a request that's already held, it replaces the
  summary, and what was typed there is gone. In the decided list, it turns a refusal into a hold. Should it ask?
- **Rewording a grant's greeting stops the load.** "Dear Maple Auto," in place of the first line gives "the client
  is blank", and "Offer summary for Maple Auto Ltd" gives "promises more than register.csv grants". Both say to
  restore a row of the register, which nobody touched.
- **Moving a region that an offer excepted can stop the load.** Grant R-101's first offer, and move Germany to World.
  It exits with "register.csv, line 2: the exception Germany isn't inside Europe", though the grant covers just
  what it did, and the program wrote that exception itself.
- **Correcting a held request's id leaves it in the queue twice.** The old id stays as held, and can be decided.
- **Names that differ only by a last ")" can cause a panic.** List `A`, `A)`, `B` and `B)` inside Canada, give
  another client sole use of Open Road for Cars in `A); B` for all of R-102's days, and grant R-102's offer. It
  panics with "the new register can't be read", and saves nothing. I don't count that as a bug, since no house is
  likely to have such names.
