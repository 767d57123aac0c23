# One line for each place on the page, with its rival readings and their penalties.
manuscript Letters 12
page f.3r
the:0
ring:0 king:3
of:0
France:1 Frame:2
?
the:0 she:4
page f.3v
king:0 kind:2
if:0 of:1
Spain:0
