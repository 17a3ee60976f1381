# Parcels That Traveled Together

Rebuilds parcel journeys from patchy carrier scans. SPEC.md says what it's for.
