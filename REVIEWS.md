# Reviews

## 7 January 2027, at bf90302

One small bug was found, and it errs toward a warning. The cases for the owner below matter more.

### What was tried

- On the built program, 1,500 random pens at six times of day, with inflows, aerators and up to three probes.
  Each hour and measured use matched a separate model that was written from README.md, and each warning was mailed.
- Odd numbers, dates and names in readings and inflows, and farms at the poles and on the date line.
- Strangers, bad cookies, staff, removed staff, another pen's key, a removed pen's key and a request from another site.
- Sixteen callers at once, a kill during writes, two servers on one folder, data files cut short, and
  slow/measured_farm.sh.
- In scenes that weren't committed: sunrise, a whole day of readings, a clock set back, a full disk, and a
  40-minute relay outage with 40 warned pens.

No real browser or mail relay was used.

### Bugs

**1. After the clock is set back, a running aerator is left out of the forecast.** A pen has 1,000 m³, a line of 5,
an evening of 2,000 kg at 20 °C, and `paddle`, of 3,000 g/h. Sunrise is at 06:00. Switch `paddle` on at 22:00, set
the server's clock back to 20:00, and post a reading of 5.80.

- Right answer: `ok` with a minimum of 5.80, as when `paddle` is switched on at 20:00. NOTES.md says that "a change
  of aerators that's dated ahead counts from when the pen is next saved", and the reading saved the pen.
- What it did: `warning`, with a crossing of 21:00 to 22:00 at 4.60, and the crew was mailed. `on_since` stayed at
  22:00. Switching `paddle` on again or listing it in the evening changed nothing. Switching it off and on gave `ok`.

### For the owner to decide

Each of these follows from README.md or NOTES.md, and each was seen. Unless it says otherwise, the pen has 1,000 m³,
a line of 5 and water at 20 °C. "The flowing pen" also has 10,000 kg, and an inflow of 1,800 m³/h at 8.80.

A pen in danger is called safe, or nobody is mailed:

1. **Over 12 hours before sunrise, an inflow hides a measured fall.** At README.md's own farm, at 18:00 on 7 January
   and so after dark, the flowing pen had read 8.40, 7.60, 6.80, 6.00 and 5.20, half an hour apart. Its measured use
   was 1.60, but it was "Safe until sunrise", projected to rise to 7.08, with no mail. There a measured use only
   counts from 21:39. So if a pump fails earlier, the first mail comes when the pen is already below its line.
2. **Later in the night, a failed inflow gives little notice.** The flowing pen read 7.08 from 20:00 to 22:00, and
   then fell by its fish's 3.00 an hour. It was `ok` at 22:15. The mail at 22:30 gave a crossing from 23:00, and the
   pen read 4.83 at 22:45.
3. **A fall above saturation isn't measured.** A pond with 1,000 kg read 13.00, 12.00, 11.00, 10.00 and 9.10, half an
   hour apart, nine hours before sunrise. Its measured use was 0.00, and it was "Safe until sunrise".
4. **Refused readings leave a pen safe for two hours.** On a full disk, readings of 2.00 got 507 from 22:15. The board
   said "Safe until sunrise" until 00:01, when the first mail went, and /healthz stayed at 200. A reading of -0.02,
   as from a probe in water with no oxygen, gets 400 and also leaves the pen `ok`.
5. **A reading below the line can go unmentioned.** With no evening, 1.50 brought no mail and wasn't on the board.
   Nor was 2.00, taken two minutes before sunrise and posted after it. A warning for 2.00 at 05:55 left the board
   at 06:00, which then said only "no reading since sunrise".
6. **Nobody is told of one dead probe while another posts.** A probe that last read 2.00 before sunrise was gone from
   the board that evening, and the other's 8.40 made the pen safe. In the flowing pen, a dead probe's ten-hour-old
   reading was projected as safe too.
7. **A clock that's set back delays a silence.** After a reading at 23:00, the clock was set to 20:00 and no more
   came. The pen was still `ok` five hours later, with no mail.
8. **A backlog that's sent newest first isn't measured.** With 1,000 kg, five readings from 9.00 to 8.00 over two hours
   gave a warning when sent in order, and `ok` when sent newest first.
9. **Two gateways that leave out `probe` hide each other.** A reading of 8.40 cleared one of 3.00.
10. **A data file that's cut short can lose pens quietly.** Cut to half of its contents, it opened with 4 of 21 pens.
    The only sign was the store's log line about 11 torn bytes. Cut to an eighth, it was refused.

A safe pen is warned about, which teaches the crew to ignore the mail. Both belong to NOTES.md's open question:

11. **A pen that does just what its forecast said is warned about.** The flowing pen is the ticket's case 1: after 8.40
    it's `ok`, with 7.30 an hour later and a minimum of 7.08. When it then read 7.30, it was projected to 0.00 and
    the crew was mailed.
12. **Stopping an aerator in a pen with an inflow brings a warning.** The flowing pen read 7.40 for two hours with
    3,000 g/h running. Switching that off at 22:00 gave a minimum of 2.92 and a mail, though its inflow alone holds 7.08.
