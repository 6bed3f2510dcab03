# Notes

## Open questions about the spec
- **How many is "several"?** We take it as at least three residents for each part of an address.
- **What depends on the last delivery's knowledge?** No address comes after it, so it closes the story instead.
- **Is a game saved?** The spec doesn't ask for it, so the program touches no file. On leaving, it prints the options that return to the same parcel.

## Rules that must always hold
1. Every address fits exactly one resident, and that resident always accepts the parcel.
2. No part of an address gives the answer away: several people fit each part.
3. I'm never asked for something that I haven't been told. All that an address mentions is in the book or my notebook when the parcel arrives.
4. Each delivery tells me something new, and the next address can't be solved without it.
5. Family ties agree from both ends: if she's his mother then he's her son, and nobody has two mothers or two wives.
6. The floor plan agrees from both ends: if I live above you then you live below me, and if I'm across the landing from you then you're across from me.
7. A wrong delivery tells me truthfully which parts of the address failed, and I keep the parcel.
