# Reviews

## 7 January 2027, at bf90302

One small bug was found, and it errs toward a warning. The cases for the owner below matter more.

### What was tried

- On the built program, 1,500 random pens at six times of day, with inflows, aerators and up to three probes.
  Each hour and measured use matched a separate model that was written from README.md, and each warning was mailed.
- Odd numbers, dates and names in readings and inflows, and farms at the poles and on the date line.
- Strangers, bad cookies, staff, removed staff, another pen's key, a removed pen's key and a request from another site.
- Sixteen callers at once, a kill during writes, two servers on one folder, data files cut short, and
  slow/measured_farm.sh.
- In scenes that weren't committed: sunrise, a whole day of readings, a clock set back, a full disk, and a
  40-minute relay outage with 40 warned pens.

No real browser or mail relay was used.

### Bugs

**1. After the clock is set back, a running aerator is left out of the forecast.** A pen has 1,000 m³, a line of 5,
an evening of 2,000 kg at 20 °C, and `paddle`, of 3,000 g/h. Sunrise is at 06:00. Switch `paddle` on at 22:00, set
the server's clock back to 20:00, and post a reading of 5.80.

- Right answer: `ok` with a minimum of 5.80, as when `paddle` is switched on at 20:00. NOTES.md says that "a change
  of aerators that's dated ahead counts from when the pen is next saved", and the reading saved the pen.
- What it did: `warning`, with a crossing of 21:00 to 22:00 at 4.60, and the crew was mailed. `on_since` stayed at
  22:00. Switching `paddle` on again or listing it in the evening changed nothing. Switching it off and on gave `ok`.

### For the owner to decide

Each of these follows from README.md or NOTES.md, and each was seen. Unless it says otherwise, the pen has 1,000 m³,
a line of 5 and water at 20 °C. "The flowing pen" also has 10,000 kg, and an inflow of 1,800 m³/h at 8.80.

A pen in danger is called safe, or nobody is mailed:

1. **Over 12 hours before sunrise, an inflow hides a measured fall.** At README.md's own farm, at 18:00 on 7 January
   and so after dark, the flowing pen had read 8.40, 7.60, 6.80, 6.00 and 5.20, half an hour apart. Its measured use
   was 1.60, but it was "Safe until sunrise", projected to rise to 7.08, with no mail. There a measured use only
   counts from 21:39. So if a pump fails earlier, the first mail comes when the pen is already below its line.
2. **Later in the night, a failed inflow gives little notice.** The flowing pen read 7.08 from 20:00 to 22:00, and
   then fell by its fish's 3.00 an hour. It was `ok` at 22:15. The mail at 22:30 gave a crossing from 23:00, and the
   pen read 4.83 at 22:45.
3. **A fall above saturation isn't measured.** A pond with 1,000 kg read 13.00, 12.00, 11.00, 10.00 and 9.10, half an
   hour apart, nine hours before sunrise. Its measured use was 0.00, and it was "Safe until sunrise".
4. **Refused readings leave a pen safe for two hours.** On a full disk, readings of 2.00 got 507 from 22:15. The board
   said "Safe until sunrise" until 00:01, when the first mail went, and /healthz stayed at 200. A reading of -0.02,
   as from a probe in water with no oxygen, gets 400 and also leaves the pen `ok`.
5. **A reading below the line can go unmentioned.** With no evening, 1.50 brought no mail and wasn't on the board.
   Nor was 2.00, taken two minutes before sunrise and posted after it. A warning for 2.00 at 05:55 left the board
   at 06:00, which then said only "no reading since sunrise".
6. **Nobody is told of one dead probe while another posts.** A probe that last read 2.00 before sunrise was gone from
   the board that evening, and the other's 8.40 made the pen safe. In the flowing pen, a dead probe's ten-hour-old
   reading was projected as safe too.
7. **A clock that's set back delays a silence.** After a reading at 23:00, the clock was set to 20:00 and no more
   came. The pen was still `ok` five hours later, with no mail.
8. **A backlog that's sent newest first isn't measured.** With 1,000 kg, five readings from 9.00 to 8.00 over two hours
   gave a warning when sent in order, and `ok` when sent newest first.
9. **Two gateways that leave out `probe` hide each other.** A reading of 8.40 cleared one of 3.00.
10. **A data file that's cut short can lose pens quietly.** Cut to half of its contents, it opened with 4 of 21 pens.
    The only sign was the store's log line about 11 torn bytes. Cut to an eighth, it was refused.

A safe pen is warned about, which teaches the crew to ignore the mail. Both belong to NOTES.md's open question:

11. **A pen that does just what its forecast said is warned about.** The flowing pen is the ticket's case 1: after 8.40
    it's `ok`, with 7.30 an hour later and a minimum of 7.08. When it then read 7.30, it was projected to 0.00 and
    the crew was mailed.
12. **Stopping an aerator in a pen with an inflow brings a warning.** The flowing pen read 7.40 for two hours with
    3,000 g/h running. Switching that off at 22:00 gave a minimum of 2.92 and a mail, though its inflow alone holds 7.08.

## 7 January 2027, a second review, at 527b42e

Two more bugs were found. The code hasn't changed since the review above, so its findings stand and aren't repeated.

### What was tried

- The built program, against a relay written for the review that speaks SMTP with STARTTLS and a login. It refused,
  deferred or was slow with one address in 15 ways, with up to 100 warned pens.
- Data from three earlier releases, with mail still queued: an upgrade, a rollback, and the upgrade again. Nothing was
  lost, each letter went once, and each rollback refused to start.
- 200 random pens with no inflow, beside the release before inflows. Each forecast was the same, and so were the pens
  that were mailed about.
- Sunrise at 12 places, which was within four minutes of a separate formula, and both nights when Oslo's clocks change.
- A change of manager, odd names and passwords, the board's login form and headers, a proxy's headers, and bad settings.
- 288,000 readings with eight boards loading. None was refused, and a low one was then mailed at once.
- In scenes that weren't committed: an aerator that fails, one on a timer, a morning's warning that stands all day,
  and a restart with a new crew on a full disk.

No real browser was used. Two scenes with a disk that hangs gave no usable answer, so that's still untried.

### Bugs

**1. One address that's refused with 530 holds up everyone's warnings.** The crew is Ann and Bo. The relay answers
Ann's `RCPT` with `530 5.7.0 Authentication required`, as one may that only needs a login for outside addresses, and it
takes Bo's mail at once. Give 20 pens a warning. After 400 s, post 2.00 in another pen, whose line is 5.

- Right answer: Bo has each mail within seconds, as he does when Ann is refused with 450, 550 or 554. NOTES.md says
  that the crew is mailed in time to act, and that a mail is tried about once a minute "even if the relay refuses the
  address".
- What it did: Bo's 20 mails took 6 minutes, and the one about 2.00 took over 4 more. Each of Ann's was tried about
  every five minutes. With 60 pens, Bo's took 20 minutes, and the one about 2.00 hadn't come after 15. With four pens,
  the delay was at most a minute. The board did say that mail was failing.

**2. A manager who has left can't be removed.** Start with `MANAGER_NAME=mara`, and then again with `MANAGER_NAME=nils`.
As Nils, send `DELETE /staff/:id` with Mara's id.

- Right answer: 204, and Mara is shut out. README.md gives the manager that route, with no exception, and NOTES.md says
  that only staff can see or change the farm.
- What it did: 403 `outranked`. Mara could still log in and set up pens. She also got 403 for removing herself. No route
  or setting ends her access, unless she hands over her password.

### For the owner to decide

Each of these follows from README.md or NOTES.md, and each was seen. Unless it says otherwise, the pen has 1,000 m³,
a line of 5 and water at 20 °C, and sunrise is at 06:00.

1. **If a strong aerator fails, there's no warning until the pen is below its line.** A pen with 5,000 kg and
   10,000 g/h recorded as on read 7.73 for two hours. From 23:00 it fell by its fish's 1.50 an hour, as after a tripped
   fuse, and was read every ten minutes. At 00:40, after 100 minutes of steady fall, it read 5.23 and was `ok` with a
   minimum of 5.23. The first mail was at 00:50, at 4.98. The forecast still credits the aerator, and rule 10 only
   covers pens with none running. With 3,000 kg and 3,000 g/h, the mail came about 40 minutes before the line.
2. **Eight mails that the relay doesn't confirm stop all warnings for ten minutes.** The relay took Ann's mails without
   confirming them, and confirmed Bo's at once. Of 20 warned pens, Bo had heard of 3 before the tenth minute, and of 12
   after 21 minutes. A later mail about 2.00 hadn't come after 15. Nearly seven minutes in, the board showed no trouble.
3. **An aerator that's switched every half hour stops all measuring.** A pond with 500 kg fell from 9.00 at 20:00 by 1.00
   an hour. Left alone, it was mailed about at 20:45. With a 100 g/h aerator on a timer, recorded as README.md says,
   it never had a measured use. The first mail was at 23:00, and it was `ok` at 23:15, 45 minutes before the line.
4. **The morning's mail stands in for the evening's.** A pen with 2,000 kg and a line of 4.75 read 8.40 all day, and fell
   by its fish's use from 18:05. The mail at 06:05 said "from 12:00", which didn't happen. From 18:05 the forecast gave
   a crossing from 00:00, but the night crew's next mail was at 23:05.
5. **A gateway whose clock steps back has its readings dropped.** After 8.40, a reading of 2.00 that was dated
   55 minutes earlier got 204, and the pen stayed `ok`. Nothing shows that a probe's readings are being dropped.
6. **An impossible reading counts as good water.** With 500 kg, a reading of 45.00, as from a broken probe or one that
   sends percent of saturation, was projected from saturation and made the pen `ok`.
