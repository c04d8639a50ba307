# Reviews

## 2027-01-07, of 4158c76
I ran the built program on a pseudo-terminal, and tried:
- 54 odd names, each as an id, client, tune, industry and region, through a hold, an offer, a grant and a restart
- files that were cut short, empty, not UTF-8, linked, or changed while open, and a house inside offers/
- notes typed in and beside summaries, and regions moved before and after a decision
- two copies granting rival requests at once, years 0000 and 9999, and screens down to 1x1
- test/large.py with 1,000 towns, 5,000 blockers, and 20,000 contracts for the whole world

I saw no double booking, lost grant or panic. I didn't try crashes or disk faults, which the tests simulate.

### Bugs, worst first
Each starts from a fresh copy of sample/.

**1. A line typed above a hold's summary can get the whole letter deleted, with no warning.**
- Input: hold R-104 and quit. Put these lines at the top of offers/R-104.txt, leave the rest, and start again.

      Offer summary for Dana Ruiz, Green Grocer
      Fee agreed by phone: $4,000

- Right answer: the file stays as it is. NOTES.md says that lines can be added around a summary. The request
  hasn't changed, and the summary still has its own line, "Offer summary for Green Grocer".
- What it did: it opened with no message, and replaced the file with a new summary. What was typed is gone.
  "Offer summary for your spring campaign" does the same.

**2. Moving a region undoes a refusal, or stops the load, if the request named it inside another.**
- Input: add `R-107,Volta Cars,Morning Bell,Cars,Europe; Ireland,2027-06-01,2027-12-31,yes` to requests.csv, and
  grant it. In regions.csv, move Ireland from Europe to World. Reload or restart.
- Right answer: it asks about "R-107 (Volta Cars) loses Ireland", as it does if the request was typed as `Europe`,
  or else it opens with Ireland kept. README.md says that each loss is listed, and NOTES.md that retyping the
  same places changes nothing.
- What it did: it stopped with "register.csv, line 2: R-107 has changed in requests.csv since it was granted".
  Nobody had touched requests.csv, and the message names neither Ireland nor regions.csv.
- Decline R-107 instead, and make the same move. With no message, it's back in the queue as waiting, and its
  summary is deleted. It should stay declined, or say why not, since its row of requests.csv hasn't changed.
- The load also stops so if `Brittany; Paris` is granted while Paris is inside Brittany by mistake, and Paris
  is then moved back.

**3. Ordinary lines around a summary stop the load, and the register is blamed.**
- Input: grant R-102, and put "Request taken by phone on Monday." at the top of offers/R-102.txt.
- Right answer: the folder opens, since lines can be added around a summary, and it promises no more than before.
- What it did: it exited with "offers/R-102.txt grants taken by phone on Monday., but register.csv doesn't.
  Restore that row, or remove the summary."
- "Tune approved by Dana.", "Industry contact: Dana" and "Granted by Dana on 7 January" stop it too. So does
  "Granted requests are invoiced monthly." under a hold's summary, which is then said to grant R-102. NOTES.md
  warns of "Request" and "Granted" lines at most, and not of the other two.

### For the owner to decide
These follow from NOTES.md or README.md, but could hurt. I saw each of them.
- **A summary that's written again can lose an exception.** Grant R-101's first offer, move Germany inside France,
  delete the summary and start. The new one grants `Europe (except France)`, so the client would read it as giving
  Germany, which is Lindenkasse's. Once Germany is moved back, the load stops until that summary is removed. The
  load stops the same way if y wrote the summary again. Should it use the register's words, as saves now do?
- **A slip in requests.csv can erase a refusal or a hold.** Decline R-105, mistype its start, reload, and hold R-101.
  R-105's summary and its row of the register are both gone, and correcting the date brings neither back.
- **A withdrawn request can come back with its old terms.** Hold R-105, change its start, reload, delete it from
  requests.csv, and reload. It's in the queue as held, with the start that it had before the change.
- **Other files in offers/ can stop the load.** A todo.txt with the lines "Request R-104 needs a call back" and
  "Granted R-102 on Monday" does, and so does the dangling link `.#R-102.txt` that Emacs keeps during an edit.
- **A summary that's been emptied stays empty,** with no warning.
- **Wide contracts are slower than README.md's figures.** With 1,000 regions and 20,000 contracts for World, a
  reload after one edit took 3 s, and listing a loss for each took 8 s. One id with 2,000 rows for World, all in
  one family and industry, took 71 s. I don't count that as a bug, since no house is likely to have it.
