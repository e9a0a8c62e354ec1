# Statement archive

An HTTP service that keeps bank statements. It finds families of nearly identical files by their
sampled fingerprints, stores one *base* for each family, and stores the rest as copy instructions
and differing bytes. When a layout drifts, it proposes a better base, and converts to it in steps.

## Running it

    stet build
    export ADMIN_TOKENS=root:[REDACTED] MAILER_TOKENS=post:[REDACTED]
    tmp/main

Each setting is a comma-separated list of `name:token`. Choose random tokens for real use. HOST,
PORT and DATA default to 127.0.0.1, 8080 and `data`. In another terminal:

    admin='Authorization: Bearer [REDACTED]'
    mailer='Authorization: Bearer [REDACTED]'
    for who in ann bo; do
      { echo "Statement for $who"; seq 5000; } | curl -X PUT --data-binary @- -H "$mailer" \
        -H 'Content-Type: text/plain' 127.0.0.1:8080/customers/$who/statements/2027-01-31/checking.txt
    done
    curl -H "$admin" 127.0.0.1:8080/families

    key=$(curl -s -X POST -H "$admin" 127.0.0.1:8080/customers/bo/key | cut -d '"' -f 4)
    curl -H "Authorization: Bearer $key" '127.0.0.1:8080/customers/bo/statements?from=2027-01-01'
    curl -H "Authorization: Bearer $key" -r 0-16 \
      127.0.0.1:8080/customers/bo/statements/2027-01-31/checking.txt

## Routes

| Route | Who | What it does |
|-|-|-|
| `PUT /customers/:customer/statements/:date/:name` | mailer, admin | Stores a file of up to 8 MiB. The same bytes again get 200, and others get 409 |
| `GET` the same path | that customer | Downloads it. Takes Range, If-Range and If-None-Match |
| `DELETE` the same path | admin | Deletes it |
| `GET /customers/:customer/statements?from=&through=` | that customer, admin | Lists statements between two dates, inclusive |
| `POST`, `DELETE /customers/:customer/key` | admin | Issues the customer's key, in place of any other, or revokes it |
| `GET /savings`, `/families`, `/families/:id` | admin | Shows the space saved, in all and by each family |
| `POST /families/:id/review` | admin | Looks for a better base now. That also happens as a family grows |
| `GET /proposals`, `/proposals/:id` | admin | Shows proposals, newest first, and how far their conversions have got |
| `POST /proposals/:id/accept`, `/pause`, `/cancel` | admin | Starts or resumes a conversion, pauses it, or ends it |
| `GET /healthz` | anyone | Says that the server is up |

A list takes `limit` and `cursor`, and returns `items` and `next`, which is the next page's cursor.

## How sure it is

**Proved,** for calls that return, and trusting the store's library:
- The differences that are worked out for a file describe exactly that file.
- If a statement's rows describe a file, reading any range gives exactly that range of it, and
  takes one base. That reading never panics is only tested.
- The search for a base offers only differences that are smaller than the file.
- Taking a statement out changes no other statement's rows. It changes no base either, unless its
  family counts it as the last member.
- A download succeeds only for the customer in its path, and a list only for that customer or an
  administrator. Sign-in, and finding that customer's rows, are only tested.
- No command restarts a proposal that has ended.

**Checked on every change,** which saves nothing if a check fails:
- Each statement that's saved or moved rebuilds to its upload's SHA-256. A whole download is
  checked against that too.
- Saved differences are smaller than their file.
- A base doesn't change or go while its family has members.
- The counts and sizes that administrators see add up.

**Only tested:** finding similar files, the quality of proposals, and that conversions and deletions
finish. The tests compare generated histories with a plain archive, and simulate crashes, power
failures, disk faults and races. test/largest.stet runs the built server on 8 MiB files, and
slow/million.stet on a million statements.

In that run, on four cores, 20.2 GB of statements came to 239 MB of bases and differences, in a
data folder of about 650 MB. The server took 2,300 uploads a second, in about 110 MB of memory.
