# Court Filing Volume Planner

A command that divides a long court record into volumes and submissions under page and size limits.
