# Whose Job Is It

An English parish clerk is forever asked who fixes a particular lamp, hedge or drain. This web app answers that from what the outside bodies, such as the county council or the water company, have actually replied. It gives a contact only when one body alone accepts the job, and it shows when the parish is being given the runaround.

Three kinds of people use it.
- **Residents** search the directory, and need no account. They get the contact for a thing, or see why it has none yet.
- **Councillors** sign in to record each enquiry that the parish makes, and each body's dated reply. They also keep working notes, which residents never see.
- **The clerk** does all that a councillor does, invites the councillors, and is the only one who can strike someone else's entry.

## Trying it
You need Stet, and Node 22.15 or later. Start the server in this folder:

    ADMIN_EMAIL=clerk@example.com ADMIN_PASSWORD=a-long-password stet run --watch

Then find out whose job a lamp is.
1. Open http://127.0.0.1:8081, choose "Council sign-in", and sign in with that email and password. You are now the clerk.
2. Under "Bodies", choose "Add a body", name it `County Council`, and choose "Add". Add `District Council` in the same way, with the phone number `01632 960123`.
3. Under "Directory", choose "Add a thing". Call it `Lamp 4`, say that it's in `Mill Lane`, and choose "Add". The lamp's page opens, and says "Not asked yet".
4. Choose "Record a reply". County Council replied on 2 November 2026 with "Ask someone else", and said to ask District Council. Fill that in, and choose "Record". The page now says "Passed on", and tells you to "Ask District Council, as County Council suggested."
5. Choose "Record a reply" again. District Council replied on 16 November 2026 with "It's their job", and their reference is `SL/14`. Choose "Record".
6. To be a resident, open http://127.0.0.1:8081 in a private window. Search for `mill lane`, and choose "Lamp 4".

The resident's page begins with the contact:

    This is the job of
    District Council
    They accepted it on 16 November 2026. Quote their reference SL/14.
    01632 960123

For a real parish, go on to name it under "Parish", and to invite the councillors under "People". `stet run` prints each invitation in place of mailing it.

## Using it
### Replies
Only each body's latest dated reply counts. A reply has a date but no time. So of a body's replies on one day, the last to be recorded counts, even if it came first. Whoever records one in place of a different answer is told, and can put that right by recording the other again.

### The desk
The desk shows the council which referrals go in a circle, what's claimed twice, whom nobody has asked yet and who is late. It drafts a letter for each of those, and offers one letter to a body that it has several things for. The app doesn't send a draft, so you send it from your own email.

### One letter about many things
One letter can cover up to 500 things. Choose "One letter about many" in the directory, and tick them. Then record a reply or an enquiry, or draft a letter. Each entry from a recorded letter leads to the list of its things, where it can be struck whole.

There's no limit on ticking. The ticks are kept in the page's address, at six things to a character, and the server takes enough of that for a directory of 90,000.

### When a thing was last updated
Each thing says when it was last updated, on its card and its page. For residents, and on any printout, that's the date on its latest reply or enquiry. The council's screens also count working notes and strikes, so they may have a later date.

### Accounts
Councillors join only when a clerk invites them. A clerk who is disabled or demoted loses the invitations that they have open.

### Searching
The directory and the list for ticking have one rule.
1. It looks for the whole search, starting at the start of a word, within a thing's name, its place, its kind or the name of its responsible body. The last word may be unfinished. If any listed thing has it, just those that do are found.
2. Only if none has it, it looks for each word separately, anywhere in those. The page then says that these are looser matches.

A kind is known both by its name on a thing's page and by its button's name. A chosen kind only narrows what the search has found. Case, accents, extra spaces and the kind of apostrophe make no difference, and an empty search finds everything.

No search can always tell what was meant. **A road with nothing listed in it, or a road typed with other words, can still bring up things elsewhere.** If nothing is listed in Church Street, "Church Street" finds the street lamps in Church Lane, and "high street lamps" can find those of Barset Highways. Both are called looser matches, so read the list before ticking all of it. "High Street" also finds "Upper High Street", which isn't called looser.

### Phone numbers
One rule covers a body's number, a direct contact's and the clerk's. A number has 3 to 11 digits, counting "+44" as a leading 0, and may have spaces, dashes and brackets, within 30 characters. A 0 straight after "+44", bracketed or not, is neither counted nor dialled. Another country's "+" number may have more digits.

**Stray digits that fit within 11 are still dialled,** so "101 (9-5)" dials 10195. So are any in another country's number. A number that was saved before this rule, and breaks it, is still shown, but has no button.

## What's proved and what's tested
`stet prove` proves the rules below. Apart from the search, they're about what the server sends and saves. **All that the page draws, prints or sends is only tested.** The proofs take Stet's store and sign-in on trust, and say nothing of a call that panics.

A reply *counts* if it's its body's latest dated reply that isn't struck.

### Proved
**What residents are told**
- The directory lists just the things that haven't been taken out.
- A thing has a contact exactly when one body alone accepts it, going by the replies that count. The name is that body's. The date, the reference and the contact are from its acceptance, with blanks filled from the address book.
- A thing's status is the first of these that's true: settled, claimed twice, going in circles, passed on, awaiting a reply, nobody accepts it, and not asked yet.

**What residents can't learn**
- The directory and each thing's page tell a visitor nothing of working notes, struck entries or the reasons for striking them. Nor do they tell who recorded an entry, on what day, or in which letter.
- The code can only open a working note for someone who is signed in.
- It's only tested that no other route gives these away. So is the hiding of who added a thing or a body, a thing that's been taken out, and the contact of a body that isn't responsible.

**The desk, and a thing's next steps**
- The desk has just the things in the directory that aren't settled, or that have a circle.
- No circle is missed, however long. Until a thing is settled, nor is a rival claimant, or an unasked body that a counting reply points to. None of these is reported falsely.
- A wait runs from the earliest enquiry that the body hasn't answered and that isn't struck. If there's more than one, the next step also has the date of the latest. Another enquiry never makes a wait shorter.
- It's only tested that no awaited body is missed. So are the count of days, what's overdue, which body is suggested, and the offers of one letter to a body.

**A thing's page**
- The council is shown every entry, with its body, date, answer, words and reference. A visitor is shown just those that aren't struck.
- A reply is marked as standing just when it counts, and a body as in a circle just when it is.
- The order of the entries, their bylines and links to letters, which bodies are drawn, and the answer that's drawn for each are only tested.

**Recording and striking one entry**
- A valid reply or enquiry from "Record a reply" or "Record an enquiry" is saved as it was sent.
- An entry's author or the clerk can always strike it, once. That changes the entry that they were shown, and no other.
- What "I've sent it" records for a draft from a thing's next step is only tested.

**A letter about many things**
- It's saved just when it has 1 to 500 things, each once, is all reply or all enquiry, has no phone number that's found to break the rule, and each entry would be accepted on its own. Otherwise nothing changes.
- Each of its things gains one entry, in the recorder's name, with the letter's body, date, words and reference. The answer is the thing's own, or else the one for all, and each acceptance has the letter's contact. No other entry changes.
- Its list has each of its things, and rightly says which have been taken out, which entries are struck and which replies count.
- Just its recorder or the clerk can strike it, while any of it is unstruck. That strikes what's left of it, with the reason, and changes no other entry or earlier strike.
- A draft has just the things that were asked for, in order of number. It gives the start of a wait just where that body is awaited, and otherwise a referral just where a counting reply points to it.
- If "I've sent it" is accepted, it saves one enquiry, dated today, about just the things that the page sent.
- It's only tested that drafting and "I've sent it" are accepted when they should be. So are which things a body owes a reply about, the rest of what the list shows, and what the recorder is told, apart from how many entries were saved.

**When a thing was last updated**
- Residents get the latest date on a reply or an enquiry that isn't struck, or none if there's none.
- Only someone who is signed in also gets the council's date. That's the latest of the residents' date, the day of each strike and the day of each working note that's still there.
- A thing's card and its page get the same dates.
- Recording a reply or an enquiry, singly or about many things, makes no date earlier.
- It's only tested that "I've sent it" makes no date earlier, and that no date is after today, which relies on the server's clock not being set back.

**The search**
- With no kind chosen, each thing is found by its own name and by its own place, and not as a looser match.
- A match that isn't called looser has the whole search within its name, its place, its kind or its body's name.
- Choosing a kind only narrows what was found.
- The rest of the rule under "Searching" is only tested, and so is that "Tick all that match" adds just what was found.

**What nobody can do.** Each save is also checked against these.
- Nobody can record in someone else's name, reword or erase an entry, or date one after today.
- No entry names a thing or a body that doesn't exist, or is added to a thing that's been taken out.
- A letter never gains or loses an entry, or takes in one that was recorded before it.
- Only the clerk can strike someone else's entry or note, take a thing out, or change someone else's thing or body, or the parish's details.
- Only the clerk can rename a body, or rename or move a thing, that someone else's entry is about, even a struck one.
- A councillor can't change their name to one that's found to be another account's, and nobody can save a contact that's found to be too long. Finding that a name is taken, and the limit of 2,000 bytes, are only tested.
- Nobody can save a new phone number that's found to break the rule. Finding that, and what a button dials, are only tested.

### Checked as it runs
No save can list a body or a thing twice, or have a body refer the parish to itself. Which names count as the same is only tested.

No save can leave an invitation open whose saved sender is disabled or isn't a clerk. That the right sender is saved, and that no other invitation is withdrawn, are only tested.

A new release won't start if a thing's saved entries have a gap in their numbers, or name a thing or a body that doesn't exist. Nor will it on two bodies, or two things, whose names it takes to be the same, so rename one in the release that's serving.

### Only tested
Everything else is only tested. That includes which day it is in England, who may invite someone or make them a clerk, each body's score, the names, addresses and wording in a draft, and that the other allowed changes go through.

Generated runs compare the search, the dates, phone numbers, invitations and an interrupted reply with models, and a parish that records and strikes letters whole with one that does it an entry at a time. The tests also cover lost replies, crashes, screens that are behind and people acting at once. A race is tried in a sample of orders: under 20 where three councillors sign in, about 40 in the shorter ones in src/races.tests, and over 150 on the store alone. A printout is tested by its words and its layout in Chromium, and no test opens a real PDF.

## Reading the code
The server is in src/, the page is in site/, and what both need is in share/. NOTES.md has the rules that must always hold, and the smaller ones that this page leaves out.

The code uses four words strictly. An *exchange* is a reply or an enquiry about one thing, and an *entry* is an exchange on the record, with who recorded it. A *letter* is the entries that were recorded together about many things. A *draft* is the text that the app offers to send to a body, which the screens call a letter too.

| For | Read |
|-|-|
| The saved data | src/records.stet |
| Whose job it is, and what to do next | src/verdict.stet, src/runaround.stet and src/next_steps.stet |
| Who may do what | src/access.stet |
| The rules that every save has to pass | src/state.stet |
| What a visitor may know | src/public_record.stet |
| When a thing was last updated | src/updates.stet |
| What makes a contact or a phone number acceptable | share/contacts.stet |
| Recording a letter | src/bulk_letters.stet and site/src/bulk_forms.stet |
| The ticks, and what a reload keeps of them | site/src/ticks.stet |
| The wording of a draft | site/src/draft_text.stet |
| The page's start, and its search | site/src/app.stet and site/src/finding.stet |
| The longer proofs | src/proofs/ |

Run the tests with `stet test --scripts`. Those of printouts, phone layouts and thousands of ticks need Chromium, and test/largest_letter.py needs Python 3.9. src/readme.tests follows the example above, and src/village.tests has a made-up parish for tests and screenshots.

The page uses Stet's look, data_table, dialog, menus, toasts, avatar and icons. It leaves out combobox, since a parish's few bodies fit a plain select, and tabs, since the trail and the correspondence are meant to be read side by side. The directory and the desk are cards, and not tables, so they don't use data_table. Nor does the list for ticking things, which has to use the directory's own search and kinds. It leaves out MultiSelect too, since 500 chips wouldn't fit a phone. What a letter did is a panel, and not a toast, since it may link to hundreds of things.

## Putting it online
Stet's pages are experimental. After a change to the saved types, run `stet accept`.

For a hosting service, run `stet release --verify --target x86_64-linux-gnu` and then `stet deploy docker`, which adds a Dockerfile and out/backup. Ship everything in out/, and give it these settings. `stet doc DEPLOY BACKUPS` has the rest.
- HOST=0.0.0.0 serves other machines, and PORT is 8080 by default. HOSTS lists the names that people call it by, separated by commas, such as notes.example.com or a router's nas.lan or nas.fritz.box. The server refuses any other, apart from an address or a local name such as localhost.
- STET_BEHIND_PROXY=https says that a proxy in front of it handles TLS. With no proxy, as on a local network, set it to `none`. Passwords and cookies then travel unencrypted.
- DATA is the folder that it saves in, which has to be on a disk that lasts. After the first start, set DATA_THERE=1, so that it won't start empty if that disk is missing. Back it up with `out/backup --from FOLDER --to NEW_FOLDER`, and never with cp.
- ADMIN_EMAIL and ADMIN_PASSWORD add the first clerk. Use an address that's yours, since its mail can reset the password. If no clerk can sign in, a new address adds another. Any clerk can demote or disable another.
- SMTP is the mail relay's HOST:PORT, and SMTP_LOGIN is user:password@HOST if it needs a login. MAIL_FROM is the sender's address, and SITE_URL is where a mail's links lead. Without these, nobody can be invited.
