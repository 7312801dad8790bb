# steplimits
Packs the numeric guard limits in a runbook into 16-bit tables. Each limit is rounded toward its safe side, so a packed check never accepts a reading that the original limits reject.
