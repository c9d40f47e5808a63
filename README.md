# cornerturn

Regroups streams from one command per antenna into streams for one command per frequency band.
