# Each kind of trouble in turn, on a noisy loop with bad power.
floors B G 1 2 3 4
noise 20

# 1. A new installation counts itself.
replace *
flicker 200
report

# 2. One break is located, and a replacement still learns its floor.
cut above 1
replace 2
report

# 3. A second break hides two boards.
cut below 4
report
mend above 1
mend below 4

# 4. Two boards go back in each other's places.
swap G 3
report
swap G 3

# 5. A replacement beside a bypassed landing could be on either floor.
bypass 1
replace 2
report

# 6. An unlisted mezzanine makes the counts contradict each other.
unlisted M above G
replace 1
report

# 7. Without the mezzanine's board, both replacements learn their floors.
bypass M
report

# 8. A replacement beside a bypassed landing learns its floor once that one is skipped.
bypass 3
replace 4
skip 3
report

# 9. The landing gets a board again, and its skip is taken back.
replace 3
unskip 3
report
