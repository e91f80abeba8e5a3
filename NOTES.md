# Notes

## Rules that must always hold
1. Projected oxygen is never negative, and never above saturation for the pen's temperature.
2. A pen is warned about exactly when some projected hour before dawn falls below its stress line,
   and the reported crossing is the first such hour.
3. Switching an aerator on never lowers the projection at any hour.
4. Nobody is shown a forecast from before a reading or setting that has been saved for that pen.
5. The night crew is mailed about a warning in time to act, even across a crash, a mail outage or
   a restart with other settings.
6. Only a pen's own gateway can post its readings, and only staff can see or change anything else.
7. A silent pen is never shown as safe, and if it holds fish the crew is told, even on a full disk.
8. One probe's reading never clears a warning that another probe's reading gives.

## Other rules
- Setting a pen up again keeps its evening and readings, and each aerator that keeps its name stays
  on or off.
- Only each probe's latest reading is kept, by `taken_at`, so there's no history. An older one that
  arrives late gets 204 and changes nothing. Of two with the same time, the lower is kept.
- A probe's reading from before sunrise stays listed. At the limit of 32, a new probe takes the place of
  the oldest such reading, and gets 409 if there's none.
- A reading is rounded to 0.01 mg/L. It's refused if it's dated over two days ago or over five
  minutes ahead. One that's less far ahead counts as taken on arrival, but its own date still puts it
  in order among its probe's readings.
- After the server's clock is set back, a probe's next reading replaces its own whatever their dates.
  Other probes' readings keep their dates, but don't put off a silence once a reading has arrived. One
  that's dated after the coming sunrise counts from that arrival.
- Removing a pen revokes its keys.
- A warning's mail that can't be sent is tried about once a minute until sunrise, even if the relay
  refuses the address or the warning clears meanwhile. A newer warning about the pen replaces it. A
  crash can make one arrive twice.
- A relay that takes a mail and doesn't confirm it is given ten minutes for each try, and the board shows
  no trouble until one has failed.
- After a restart with another `NIGHT_CREW`, all of the new crew are mailed about each standing warning
  and silence.
- No mail says that a warning has cleared, or that a silence has ended.
- Silence and the times between mails go by whole minutes on the server's clock. So after a reading at
  20:00:30, a pen is silent from 22:01:00.
- A reading that's already over two hours old when it arrives doesn't end a silence.
- A reading that staff have removed doesn't count against silence, so removing one can make a pen silent
  at once.
- A "no readings" mail is tried like a warning's, even if readings come back meanwhile, until the first
  sunrise that's over 12 hours off. The next such mail replaces it.
- While nothing can be saved, a "no readings" mail is sent unsaved, and tried twice a minute for as long
  as the pen is silent. A restart then repeats it, and the board doesn't show a failed try. Warnings
  wait until the disk works again.
- A level exactly on the stress line isn't below it. A reading above saturation starts at saturation.
- An aerator that's recorded as off counts as off since the reading. An hour that has passed stays in
  the forecast, and keeps its warning, until the readings behind it are replaced or removed.
- On a date when the sun doesn't rise, dawn is solar noon. When it doesn't set, it's solar midnight.
- A session lasts a year, or 30 days without use, so that the hut's board stays logged in.
