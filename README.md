# Is This Tune Free

A full-screen clearance queue for a jingle house. It shows each waiting request with the promises of
sole use that it would break, and the parts that are still available. You grant, trim, hold or
decline it, and the program updates the register and writes an offer summary for the client.

    stet build
    cp -r sample tmp/house
    tmp/main tmp/house

| Key | What it does |
|-|-|
| ↑ ↓ | Chooses a row. After Tab, they scroll the details |
| ← → | Switches between the queue, the decided requests and the register |
| g | Grants a free request. Like a trim or a refusal, it asks first: y or n |
| 1 to 9 | Grants that offer. While it asks, ← and → step through all the offers |
| t | Trims by hand. Space ticks a region, Tab moves to the dates, and Enter grants |
| h, d | Holds it in the queue, or declines it. Either can be decided again |
| r, q | Reads the files again, or quits. Each decision is saved as it's made |

## The folder
You keep five CSV files, as in sample/. The program never changes them, and ignores other columns.

| File | Columns |
|-|-|
| tunes.csv | `tune`, and `derived_from`, which is blank for an original |
| regions.csv | `region`, and `inside`, which is blank for an outermost one |
| industries.csv | `industry` |
| contracts.csv, requests.csv | `id`, `client`, `tune`, `industry`, `regions`, `start`, `end`, `exclusive` |

Separate regions with `;`. Write dates as `2027-03-01`, and an open end as `forever`. `exclusive` is
`yes` or `no`. A mistake, such as a name that isn't listed, is reported with its file and line.

The program keeps `register.csv`, which has a row for each decision, and `offers/ID.txt`. Grants in
the register count just as contracts do, so there's no need to copy them across.

## What's proved
These hold for the contracts, requests and trees as they were read from the files.
- An exclusive contract or grant never overlaps another client's for the same tune family, industry,
  place and day, where a region includes every region inside it.
- The check finds exactly the contracts and grants that a request would clash with, and a request
  that clashes with none and isn't yet granted can be granted.
- A grant or a trim never gives more than was asked for, and no decision changes an earlier grant or
  another request.
- A decision is only saved if the files, when read again just before, were as they had been loaded.

## What's checked on every call
Each offer goes through the same check as a new request, and is checked to be within the request,
before it's shown or put in a summary.

## What's only tested
- That the offers cover every listed region and day that's free, against a model that lists them all.
- Reading and writing the files, matching names, the screen, and the wording of the summaries,
  including that they name no other client.
- That crashes, power cuts, disk faults and a second copy of the program lose no grant, and leave no
  summary that the register doesn't back.
- Size. With 20,000 contracts, 2,000 requests and 1,000 regions, it opens in about a second. A single
  request that's blocked by 1,000 licences in different places takes about five.
