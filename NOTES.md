# Notes

## Rules that must always hold
1. Projected oxygen is never negative, and never above saturation for the pen's temperature.
2. A pen is warned about exactly when some projected hour before dawn falls below its stress line,
   and the reported crossing is the first such hour.
3. Switching an aerator on never lowers the projection at any hour.
4. Nobody is shown a forecast from before a reading or setting that has been saved for that pen.
5. The night crew is mailed about a warning in time to act, even across a crash, a mail outage or
   a restart with other settings.
6. Only a pen's own gateway can post its readings, and only staff can see or change anything else.
7. A silent pen is never shown as safe, and if it holds fish the crew is told, even on a full disk.
8. One probe's reading never clears a warning that another probe's reading gives.
9. Measuring never raises any hour, so it never hides a warning that the fish's use alone would give.
10. In the last 12 hours before sunrise, readings that have fallen steadily for two hours, all below
    saturation and with no aerator running, are projected to go on falling at least that fast, to within
    0.01 mg/L an hour. Readings from before a pen's first evening wait for their probe's next.
11. Raising the oxygen of a pen's inflow never lowers any hour.
12. A reading whose fall would take it below the line within an hour, and by sunrise, brings a warning,
    unless an aerator has been started since.
13. An address that the relay refuses, with any code, holds up nobody else's mail, so long as the relay
    answers promptly. At most eight letters go at a time, so a relay that's slow to answer for one address
    does delay the others when many pens are warned about.
14. Only the manager whom `MANAGER_NAME` names at this start can remove a manager, and nobody can remove
    themselves.

## Other rules

### Pens and aerators
- Setting a pen up again keeps its evening and readings, and each aerator that keeps its name stays
  on or off. Removing a pen revokes its keys.
- A stress line and an inflow's oxygen are read by their value, so `8.800` and `"8.8"` both give 8.80.
- The running aerators change only when one is started or stopped, or a running one is removed or given another
  rating. Starting one and stopping it again is a change.
- Whether they've changed since a mail, or one was started since a reading, goes by which was saved first, even
  within a minute or after the clock is set back. Stopping one and starting it again is a start, and giving it
  another rating isn't.

### Readings and silence
- A reading is rounded to 0.01 mg/L. It's refused if it's dated over two days ago or over five
  minutes ahead. One that's less far ahead counts as taken on arrival, but its own date still puts it
  in order among its probe's readings.
- Of two readings that a probe took at the same time, the lower is kept, and counts as a new latest reading.
- A probe's reading from before sunrise stays listed. At the limit of 32, a new probe takes the place of
  the oldest such reading, and gets 409 if there's none.
- Silence and the times between mails go by whole minutes on the server's clock. So after a reading at
  20:00:30, a pen is silent from 22:01:00.
- A reading that's already over two hours old when it arrives doesn't end a silence. One that staff have removed
  no longer puts a silence off, so removing it can make a pen silent at once.

### The forecast
- A level exactly on the stress line isn't below it.
- A reading above saturation is projected from saturation. An inflow above saturation mixes in at its full value.
- A use that's halfway between two hundredths is rounded up. A measured use is compared with the fish's
  before that's rounded, so `projected_by` can be `measured` where the two are shown as equal.
- Whether a fall is projected goes by the pen's present line, and by the reading as it was sent, even if that's
  above saturation.
- An aerator that's recorded as off counts as off since the reading. An hour that has passed stays in
  the forecast, and keeps its warning, until the readings behind it are replaced or removed.
- On a date when the sun doesn't rise, dawn is solar noon. When it doesn't set, it's solar midnight.

### Mail
- A mail that can't be sent is tried about once a minute, even if the relay refuses the address, or its warning
  or silence ends meanwhile. A warning is tried until sunrise, and a "no readings" mail until the first sunrise
  that's over 12 hours off. A newer mail of the same kind about the pen replaces it, and a crash can make one
  arrive twice. If the relay refuses the server itself, before it's given an address, as for a wrong login, the
  queue pauses for a minute.
- While nothing can be saved, a "no readings" mail is sent unsaved, and tried twice a minute for as long
  as the pen is silent. A restart then repeats it, and the board doesn't show a failed try. Warnings
  wait until the disk works again.
- After a restart with another `NIGHT_CREW`, all of the new crew are mailed about each standing silence, as
  they are about each warning.
- No mail says that a warning has cleared, or that a silence has ended.

### Accounts
- A removed manager isn't added again by a start with their name. While `MANAGER_NAME` is unset, or names no
  manager's account, no manager can be removed. Its case is ignored, as at a login.
- A session lasts a year, or 30 days without use, so that the hut's board stays logged in.

### A clock that's set back, and earlier releases
- After the server's clock is set back, a probe's next reading replaces its own whatever their dates. The probe
  keeps its measured use, and its readings from earlier quarter hours. Other probes' readings keep their dates,
  but those that are dated after that arrival don't put off a silence, and one that's dated after the coming
  sunrise counts from the arrival. A change of aerators that's dated ahead counts from when the pen is next
  saved, and a running aerator is then shown as on since that time.
- Data from earlier releases opens, without what they didn't save. A reading from a release without falls has
  none. Releases that didn't measure kept no record of when an aerator stopped, so a reading from one gives rates
  unless a running aerator was started after it, and the aerators count as changed since a mail from one.
