time,ra_deg,dec_deg
2027-07-15T03:00:00Z,279.47,38.81
2027-07-15T06:00:00Z,279.47,38.81
