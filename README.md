# Since You Last Played

An HTTP service that turns several seasons of game changes into a short personal tour. SPEC.md has the brief.
