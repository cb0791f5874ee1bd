# skipscan

An ordered map keyed by several columns that answers conditions on any of them by leaping over keys that cannot match.
