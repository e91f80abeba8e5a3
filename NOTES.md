# Notes

## Open question
- Should a fall be warned about if it would only reach the line after sunrise? Rule 13 speaks of the next hour,
  but a projection ends at sunrise, and by rule 2 only an hour before dawn brings a warning. So for now it isn't:
  at 05:30, with sunrise at 06:00 and a line of 5, a reading of 5.80 with a fall of 1.20 is `ok`. The probe's
  readings are then forgotten at sunrise, and it has no fall for 45 minutes.

## Rules that must always hold
1. Projected oxygen is never negative, and never above saturation for the pen's temperature.
2. A pen is warned about exactly when some projected hour before dawn falls below its stress line,
   and the reported crossing is the first such hour.
3. Switching an aerator on never lowers the projection at any hour.
4. Nobody is shown a forecast from before a reading or setting that has been saved for that pen.
5. The night crew is mailed about a warning in time to act, even across a crash, a mail outage or
   a restart with other settings.
6. Only a pen's own gateway can post its readings, and only staff can see or change anything else.
7. A silent pen is never shown as safe, and if it holds fish the crew is told, even on a full disk.
8. One probe's reading never clears a warning that another probe's reading gives.
9. Measuring never raises any hour, so it never hides a warning that the fish's use alone would give.
10. In the last 12 hours before sunrise, readings that have fallen steadily for two hours, all below
    saturation and with no aerator running, are projected to go on falling at least that fast, to within
    0.01 mg/L an hour. Readings from before a pen's first evening wait for their probe's next.
11. Unless a reading's fall is projected, a pen with no inflow is forecast and mailed about exactly as it was
    before pens had inflows.
12. Raising the oxygen of a pen's inflow never lowers any hour.
13. A reading whose fall would take it below the line within an hour, and by sunrise, brings a warning,
    unless an aerator has been started since.
14. An address that the relay refuses, with any code, holds up nobody else's mail.
15. Only the manager whom `MANAGER_NAME` names at this start can remove a manager, and nobody can remove
    themselves.

## Other rules
- Setting a pen up again keeps its evening and readings, and each aerator that keeps its name stays
  on or off.
- Only each probe's latest reading is shown, by `taken_at`. An older one that arrives late gets 204 and
  changes nothing. Of two with the same time, the lower is kept, and counts as a new latest reading.
- An inflow that's above saturation mixes in at its full value, but a minute that would end above saturation
  ends at saturation (rule 1).
- An inflow's oxygen is read by its value, as a stress line is, so `8.800` and `"8.8"` both give 8.80.
- Setting, changing or removing an inflow changes no measured use, and is no change to the running aerators.
- A use that's halfway between two hundredths is rounded up. A measured use is compared with the fish's
  before that's rounded, so `projected_by` can be `measured` where the two are shown as equal.
- Whether an aerator was started since a reading goes by which was saved first, even within a minute or after
  the clock is set back. Stopping one and starting it again counts, and giving it another rating doesn't.
- Whether a fall is projected goes by the pen's present line, and by the reading as it was sent, even if that's
  above saturation.
- A reading that was saved by a release without falls has none.
- Adding, removing, reordering or rating an aerator that's off is no change to the running aerators.
- Whether the running aerators have changed since a mail goes by which came first, even within a minute.
  Starting one and stopping it again is a change.
- Releases that didn't measure saved no record of when an aerator stopped. So a reading from one gives rates
  unless a running aerator was started after it, and the aerators count as changed since a mail from one.
- A probe's reading from before sunrise stays listed. At the limit of 32, a new probe takes the place of
  the oldest such reading, and gets 409 if there's none.
- A reading is rounded to 0.01 mg/L. It's refused if it's dated over two days ago or over five
  minutes ahead. One that's less far ahead counts as taken on arrival, but its own date still puts it
  in order among its probe's readings.
- After the server's clock is set back, a probe's next reading replaces its own whatever their dates.
  Other probes' readings keep their dates, but don't put off a silence once a reading has arrived. One
  that's dated after the coming sunrise counts from that arrival.
- After the clock is set back, a probe keeps its measured use, and its readings from quarter hours before
  its next. A change of aerators that's dated ahead counts from when the pen is next saved, and a running
  aerator is then shown as on since that time.
- Removing a pen revokes its keys.
- A warning's mail that can't be sent is tried about once a minute until sunrise, even if the relay
  refuses the address or the warning clears meanwhile. A newer warning about the pen replaces it. A
  crash can make one arrive twice.
- If the relay refuses the server itself, before it's given an address, as for a wrong login, the queue pauses
  for a minute.
- A relay that takes a mail and doesn't confirm it is given ten minutes for each try, and the board shows
  no trouble until one has failed.
- After a restart with another `NIGHT_CREW`, all of the new crew are mailed about each standing warning
  and silence.
- No mail says that a warning has cleared, or that a silence has ended.
- Silence and the times between mails go by whole minutes on the server's clock. So after a reading at
  20:00:30, a pen is silent from 22:01:00.
- A reading that's already over two hours old when it arrives doesn't end a silence.
- A reading that staff have removed doesn't count against silence, so removing one can make a pen silent
  at once.
- A "no readings" mail is tried like a warning's, even if readings come back meanwhile, until the first
  sunrise that's over 12 hours off. The next such mail replaces it.
- While nothing can be saved, a "no readings" mail is sent unsaved, and tried twice a minute for as long
  as the pen is silent. A restart then repeats it, and the board doesn't show a failed try. Warnings
  wait until the disk works again.
- A level exactly on the stress line isn't below it. A reading above saturation starts at saturation.
- An aerator that's recorded as off counts as off since the reading. An hour that has passed stays in
  the forecast, and keeps its warning, until the readings behind it are replaced or removed.
- On a date when the sun doesn't rise, dawn is solar noon. When it doesn't set, it's solar midnight.
- A removed manager isn't added again by a start with their name. While `MANAGER_NAME` is unset, or names no
  manager's account, no manager can be removed. Its case is ignored, as at a login.
- A session lasts a year, or 30 days without use, so that the hut's board stays logged in.
