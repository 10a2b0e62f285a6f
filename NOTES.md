# Notes

## Open questions about the spec
- **How far does "judged solely on its own readings" reach?** A worm gear takes longer to turn once
  than most exposures last, so no exposure could show several turns by itself, and a gust is only
  known from the neighbors. So an exposure's smear, its sketch and whether it's spoiled come from
  its own readings alone. Naming the cause splits up those same readings, with two facts from
  outside: the gears' waves as they were known when it ended, and which jolts the neighbors shared.
- **How many turns are "several"?** Three.
- **What's in a log?** The spec gives no format, so README.md defines one.
- **How do owners receive their breakdown?** The program writes a file for each owner. Sending it
  is left to the ranch.

## Rules that must always hold
1. A shift that I asked for, and its settling time, never count against my mount.
2. My gear is never blamed until it has been watched through three complete turns.
3. Nothing that the star did before my exposure started, or after it ended, spoils it or saves it.
4. The wind is only blamed when a neighbor was jolted at the same moment.
5. My breakdown counts every minute that my shutter was open, once.
6. An exposure is never called usable unless the star was watched for most of it.
7. The verdicts are the same whether the logs are watched as they grow or read the next morning.
