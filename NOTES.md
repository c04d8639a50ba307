# Notes

## Open questions about the spec
- **Does a hold reserve anything?** Here it doesn't. It parks the request, which stays in the queue,
  and every request that competes with it says so before it's granted.
- **What if the loaded contracts already overlap?** The program names the pairs and doesn't open
  until they're mended, even if the overlap is in the past.
- **How wide is a tune family?** It's an original and everything that descends from it, so cousins
  block each other. A tune has one parent, so a medley of two families can't be described.
- **Can regions partly overlap,** as the EU and the Nordics do? No. A region is directly inside at
  most one other, so list the countries of such a deal. Industries don't nest.
- **Can a grant be taken back?** Not by a key. Delete its line from register.csv, and its summary.
- **Should a promise be fixed to the trees as they were when it was made?** It isn't. Move a promised
  tune out of its family, or a country out of a promised region, and others can be granted what the
  client's summary still promises, with no warning. The alternative is to keep the family and the
  places in the register, and to stop if they shrink, which makes a wrong tree harder to correct.
- **Should a contract that disappears be noticed?** It isn't, so a contracts.csv that has lost rows
  makes their tunes look free. The alternative is to remember the contracts, and to ask.
- **Should a hold's or a refusal's summary be kept up to date?** It isn't, so it may list a part that
  has since been granted to another. If its request is changed, even to another client, it stays until
  the next decision on that id, though its row leaves the register at the next save.

## Rules that must always hold
1. A client who was promised sole use never shares it: an exclusive grant never overlaps another
   client's grant for the same tune family, industry, place and day. A region includes all the
   regions inside it.
2. I'm shown every promise that a request would break, and a request that breaks none can be granted.
3. Every offer passes the same checks as a new request, and neither an offer nor a trim gives more
   than was asked for.
4. If any listed region is free on any day that was asked for, some offer has it.
5. A grant is never lost or changed, whether by a later decision, a crash or a second copy of the
   program.
6. An offer summary never promises what the register doesn't hold, and never names another client.
7. A grant adds only itself to the register, and a hold or a refusal adds nothing. Before a grant, I'm
   warned of every waiting or held request that it would block.

## Other rules
- A licence covers both its first and its last day. 9999-12-31 means forever, so nothing starts then.
- A client's own grants never block its requests, and non-exclusive grants never block each other.
- A request for sole use is blocked by another client's non-exclusive grant too.
- Names are compared without regard to case, or to spaces at either end. Any other difference in a
  client's name makes it another client.
- A region may have places that aren't listed, so all of its listed regions don't add up to it. An
  offer that leaves out part of a region names only listed ones.
- Offers stay within the dates that were asked for. Those that give up the fewest kinds of thing come
  first, and then the longest. Giving up sole use is offered only where it frees more.
- Today's date blocks nothing. A grant that starts in the past gets a warning.
- A request's id is unique and at most 64 bytes long, since it names a file. Contracts may share an
  id, so that one for several tunes or industries can take a row for each.
- A decided request stays in the register after it's removed from requests.csv. If it's changed there,
  a held or declined one is waiting again, and a granted one is a mistake that stops the load.
- A link that leads out of the folder isn't followed, and stops the load.
- If any file has changed since it was loaded, a decision isn't made, and the files are loaded again.
- A summary of a hold or a refusal lists the offers as they were when it was written.
- A summary that's missing is written again at the next load or decision. One that's there is replaced
  only by a new decision on its request, so delete it after editing its row of register.csv.
- The load stops, and so does a decision, if a summary in offers/ promises anything that its request's
  row of register.csv doesn't grant, or names a tune, industry or region that's no longer listed. Lines
  can be added around a summary, but it's only recognized by its "Request" and "Granted" lines.
- The load stops if register.csv has an extra column, which a save would drop.
- The exit code is 0 after q, 1 for mistakes in the files or no terminal, 2 for a wrong command line
  or time zone, and 130 after Ctrl-C.
