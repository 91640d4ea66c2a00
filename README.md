# Election Night Seat Watch

A newsroom screen that turns partial vote counts into proportional seats. So far it lists an election's districts.
