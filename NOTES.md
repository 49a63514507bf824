# Notes

## Open questions
Each says what the service does until the owner decides.

- **What if a trip's days change after a return is recorded?** The copy is only passed on if that was a day of the trip then, and still is. So it's packed if the trip is given that day afterward, or if all its visits up to and including that day are canceled. In both cases the bus is taken not to have left yet, so `pass_on` would leave the copy at the library. That's a wrong guess if the bus is on the road, and a return is recorded between canceling its last visit and adding another. The copy then waits for the next trip, so add the new visit first. Knowing for sure would take librarians recording when the bus leaves and gets back.
- **Does rule 2 cover a request's `due`?** No, only a loan's. If a cancellation sets an older request back, a newer one may get an earlier `pickup`, and so an earlier `due`. Keeping its dates instead would leave the copy idle.
- **Should an older request change copies to let a newer one in?** It doesn't. It gets the copy that it had, or else the first that suits. So it can hold the one on the shelf when another would be back in time, and keep a newer request waiting a trip. Changing copies would shorten such waits, but alter packing lists more often.
- **How should a librarian's access end?** By replacing their token, since an account can't be removed or demoted. The first account can have a token as well as ADMIN_TOKEN, and replacing either leaves the other working, so replace both. The service could refuse to give that account a token instead.
- **Do readers need 100 stays and 100 open requests each?** They may have that many. But a change to the timetable plans every request again, and is refused after 5 s of CPU time. With a year's visits, a few hundred readers at both limits can bring that about. Lower limits would make room for more.
- **May a reader see which visit delayed them?** Only if it was their own pickup, since any other could say where someone else stays. Librarians see them all.
- **Does rule 6 allow what still shows?** I take it to, since none of it names a reader. README.md lists it. Hiding the visit at which a copy is due back would take slower handovers or a limit on changing stays, and hiding how many requests and loans there are would take random ids.

## Rules that must always hold
1. My book is never overdue before I've had a scheduled chance to return it.
2. A cancellation never brings my due date forward.
3. A copy that's promised or lent to me is nobody else's for that time.
4. I'm only promised the book that I asked for, in exactly the language that I asked for.
5. I'm only asked to collect a book at a visit that's going ahead, at the stop that I use that day.
6. No other reader can see or change where I stay, or what I ask for and borrow.
7. A trip's list never tells me to take from the library a copy that comes back on that trip before it's handed out.
8. A trip's list never tells me to pass on a copy that I have to take from the library.
9. A trip that has ended never gets another visit.

## Other rules that a user would notice
- There's no shortest loan. A book is due at the borrower's first meeting with the bus on a later day, even if that's tomorrow.
- Nothing brings a loan's due date forward, not even a replacement visit or a change of stops. A visit that replaces a canceled one may be at an earlier hour of the same day. If a mistyped visit has pushed a due date far off, return the copy and lend it again.
- A reader who misses a pickup keeps their place. The request moves to their next meeting, until they or a librarian withdraw it.
- There's one bus, so two trips can't share a day.
- A trip's packing closes at the start of its first day. After that it's only promised copies that were packed for it, or that come back on it. So a trip that's published on its own first day has nothing to pack.
- If all of a trip's visits so far are canceled, the bus is taken not to have left, and its packing opens again. When it leaves on a later day, it has only what's on its list then.
- A trip whose visits are all canceled takes new ones, even if it had ended before they were canceled. The bus is taken never to have left, so what was returned on it is packed.
- A copy that's returned on a day of a trip is taken to be on the bus.
- Nothing new is promised at a visit whose time has come. What was promised there doesn't lapse until the day ends, since the bus may be late, but an older request can still take its copy. The visit also stays the reader's next one until then.
- A copy can be promised at the very visit where it's due back, but it can't be lent until its return is recorded.
- A copy that's overdue, or has no due date, is promised to nobody. Nor does anyone follow a reader who has no visit to return it at.
- A missed pickup, or a promise of a copy that has become overdue, is planned again within about 15 minutes of midnight, and before any other change that day.
- A librarian may lend a copy on any day, with or without a request, unless it wouldn't be due back in time for another reader's promise.
- Changing stays afterward doesn't excuse an overdue book. Canceling its due visit afterward does.
- A visit can't be published in the past, moved or restored. Cancel it and publish another.
- A request may be for a language that the library has no copy in. It waits for one.
- A reader has one open request for each book and language. A withdrawn request is deleted.
- A request stops counting as delayed once it's fulfilled, or promised as early as before. One that had no promise isn't delayed.
- Retiring a copy can't be undone, and leaves a loan of it open.
