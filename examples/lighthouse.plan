# The printer's measurements, in millimeters
size 128 182
bleed 3
safety 2
gutter 10
multiple 8

insert Title page

chapter The Keeper
page 40
  box 90 20 25 40 Anyone home?
page 41
insert Character sketch

chapter The Storm
page 112
  spread right The wave
page 113
  spread left The wave
  box 6 30 22 45 Hold on!
page 114
  surprise The keeper is her father
page 115
blank
