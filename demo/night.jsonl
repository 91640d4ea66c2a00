{"district": "Fennick", "number": 1, "votes": {"WRK": 4567, "GRN": 1703, "LIB": 2913, "FRM": 1067, "CON": 6528, "HER": 858}, "uncounted": 52476}
{"district": "Greyharbour", "number": 1, "votes": {"WRK": 9192, "GRN": 4266, "LIB": 4507, "FRM": 3072, "CON": 9062, "HER": 2268}, "uncounted": 122182}
{"district": "Dunmere", "number": 1, "votes": {"WRK": 4756, "GRN": 2863, "LIB": 3746, "FRM": 1830, "CON": 9926, "HER": 2023}, "uncounted": 90797}
{"district": "Outer Skerries", "number": 1, "votes": {"WRK": 1567, "ISL": 2841, "CON": 1995}, "uncounted": 21472}
{"district": "Marrow Sands", "number": 1, "votes": {"WRK": 5233, "GRN": 1454, "LIB": 2473, "ISL": 5343, "FRM": 1241, "CON": 3459, "HER": 743}, "uncounted": 59629}
{"district": "Eastwold", "number": 1, "votes": {"WRK": 5693, "GRN": 1642, "LIB": 1840, "FRM": 2573, "CON": 5851, "HER": 1008}, "uncounted": 52879}
{"district": "Dunmere", "number": 2, "votes": {"WRK": 21411, "GRN": 38669, "LIB": 14614, "FRM": 6115, "CON": 10331, "HER": 7785}, "uncounted": 9638}
{"district": "Carrow Vale", "number": 1, "votes": {"WRK": 4063, "GRN": 1857, "LIB": 2749, "FRM": 2738, "CON": 7219, "HER": 885}, "uncounted": 72624}
{"district": "Aldermouth", "number": 1, "votes": {"WRK": 10065, "GRN": 5039, "LIB": 6201, "FRM": 3213, "CON": 10507, "HER": 2266}, "uncounted": 134345}
{"district": "Fennick", "number": 2, "votes": {"WRK": 9779, "GRN": 3670, "LIB": 6391, "FRM": 2945, "CON": 14972, "HER": 2156}, "uncounted": 27971}
{"district": "Marrow Sands", "number": 2, "votes": {"WRK": 10841, "GRN": 3712, "LIB": 5885, "ISL": 10915, "FRM": 3086, "CON": 7590, "HER": 1639}, "uncounted": 33535}
{"district": "Lindow", "number": 1, "votes": {"WRK": 4955, "GRN": 2283, "LIB": 2424, "FRM": 1805, "CON": 7302, "HER": 1023}, "uncounted": 68829}
{"district": "Greyharbour", "number": 2, "votes": {"WRK": 27235, "GRN": 12015, "LIB": 11906, "FRM": 7681, "CON": 23408, "HER": 4649}, "uncounted": 62202}
{"district": "Highmarch", "number": 1, "votes": {"WRK": 2556, "GRN": 1852, "LIB": 1695, "FRM": 1341, "CON": 4241, "HER": 1110}, "uncounted": 41032}
{"district": "Northwick", "number": 1, "votes": {"WRK": 3181, "GRN": 1166, "LIB": 1637, "FRM": 1307, "CON": 3847, "HER": 586}, "uncounted": 45504}
{"district": "Brackenfell", "number": 1, "votes": {"WRK": 6519, "GRN": 2812, "LIB": 3333, "FRM": 1338, "CON": 5076, "HER": 1403}, "uncounted": 63996}
{"district": "Eastwold", "number": 2, "votes": {"WRK": 11719, "GRN": 4058, "LIB": 4465, "FRM": 4897, "CON": 11227, "HER": 3041}, "uncounted": 29999}
{"district": "Outer Skerries", "number": 2, "votes": {"WRK": 3808, "ISL": 7473, "CON": 4637}, "uncounted": 11005}
{"district": "Carrow Vale", "number": 2, "votes": {"WRK": 13104, "GRN": 4724, "LIB": 6545, "FRM": 6008, "CON": 19447, "HER": 2290}, "uncounted": 36756}
{"district": "Greyharbour", "number": 3, "votes": {"WRK": 38737, "GRN": 17318, "LIB": 17017, "FRM": 12025, "CON": 33498, "HER": 7173}, "uncounted": 19441}
{"district": "Dunmere", "number": 3, "votes": {"WRK": 21411, "GRN": 10331, "LIB": 14614, "FRM": 6115, "CON": 38669, "HER": 7785}, "uncounted": 9638}
{"district": "Highmarch", "number": 2, "votes": {"WRK": 7010, "GRN": 4088, "LIB": 4692, "FRM": 3210, "CON": 8520, "HER": 2285}, "uncounted": 22321}
{"district": "Aldermouth", "number": 2, "votes": {"WRK": 25982, "GRN": 11827, "LIB": 17290, "FRM": 7744, "CON": 29204, "HER": 5568}, "uncounted": 67988}
{"district": "Lindow", "number": 2, "votes": {"WRK": 13191, "GRN": 5378, "LIB": 5345, "FRM": 4504, "CON": 19445, "HER": 2228}, "uncounted": 35500}
{"district": "Brackenfell", "number": 2, "votes": {"WRK": 12123, "GRN": 6204, "LIB": 7264, "FRM": 3669, "CON": 13402, "HER": 3960}, "uncounted": 35241}
{"district": "Marrow Sands", "number": 3, "votes": {"WRK": 17224, "GRN": 5233, "LIB": 8871, "ISL": 18024, "FRM": 4896, "CON": 11106, "HER": 2339}, "uncounted": 7108}
{"district": "Fennick", "number": 3, "votes": {"WRK": 14754, "GRN": 5826, "LIB": 9050, "FRM": 4909, "CON": 23315, "HER": 3060}, "uncounted": 4870}
{"district": "Northwick", "number": 2, "votes": {"WRK": 8328, "GRN": 2478, "LIB": 5214, "FRM": 2984, "CON": 12027, "HER": 1484}, "uncounted": 22634}
{"district": "Brackenfell", "number": 3, "votes": {"WRK": 20343, "GRN": 8417, "LIB": 10723, "FRM": 5441, "CON": 20422, "HER": 5813}, "uncounted": 8251}
{"district": "Highmarch", "number": 3, "votes": {"WRK": 10259, "GRN": 6495, "LIB": 7105, "FRM": 5215, "CON": 13267, "HER": 3303}, "uncounted": 4898}
{"district": "Outer Skerries", "number": 3, "votes": {"WRK": 5620, "ISL": 10933, "CON": 6493}, "uncounted": 3164}
{"district": "Eastwold", "number": 3, "votes": {"WRK": 18128, "GRN": 5651, "LIB": 6507, "FRM": 7686, "CON": 16797, "HER": 4164}, "uncounted": 8520}
{"district": "Carrow Vale", "number": 3, "votes": {"WRK": 17176, "GRN": 7056, "LIB": 10477, "FRM": 9285, "CON": 31334, "HER": 3006}, "uncounted": 7918}
{"district": "Lindow", "number": 3, "votes": {"WRK": 20185, "GRN": 8143, "LIB": 8585, "FRM": 6819, "CON": 26703, "HER": 3492}, "uncounted": 9280}
{"district": "Aldermouth", "number": 3, "votes": {"WRK": 37202, "GRN": 17589, "LIB": 26470, "FRM": 11247, "CON": 41874, "HER": 8372}, "uncounted": 18335}
{"district": "Dunmere", "number": 4, "votes": {"WRK": 22758, "GRN": 11088, "LIB": 16703, "FRM": 7038, "CON": 41853, "HER": 8247}, "uncounted": 0}
{"district": "Greyharbour", "number": 4, "votes": {"WRK": 43969, "GRN": 20167, "LIB": 19968, "FRM": 12715, "CON": 38893, "HER": 7730}, "uncounted": 0}
{"district": "Eastwold", "number": 4, "votes": {"WRK": 19600, "GRN": 6595, "LIB": 7302, "FRM": 8786, "CON": 19654, "HER": 4742}, "uncounted": 0}
{"district": "Marrow Sands", "number": 4, "votes": {"WRK": 19404, "GRN": 5771, "LIB": 9459, "ISL": 19388, "FRM": 5185, "CON": 12391, "HER": 2557}, "uncounted": 0}
{"district": "Highmarch", "number": 4, "votes": {"WRK": 10988, "GRN": 6948, "LIB": 7714, "FRM": 5519, "CON": 15117, "HER": 3811}, "uncounted": 0}
{"district": "Outer Skerries", "number": 4, "votes": {"WRK": 6204, "ISL": 12408, "CON": 7311}, "uncounted": 0}
{"district": "Northwick", "number": 3, "votes": {"WRK": 12004, "GRN": 3877, "LIB": 7462, "FRM": 4914, "CON": 16944, "HER": 2378}, "uncounted": 6064}
{"district": "Lindow", "number": 4, "votes": {"WRK": 21753, "GRN": 8759, "LIB": 9053, "FRM": 7916, "CON": 31018, "HER": 3865}, "uncounted": 0}
{"district": "Fennick", "number": 4, "votes": {"WRK": 15696, "GRN": 6308, "LIB": 9834, "FRM": 5283, "CON": 24764, "HER": 3457}, "uncounted": 0}
{"district": "Brackenfell", "number": 4, "votes": {"WRK": 21764, "GRN": 9902, "LIB": 12312, "FRM": 5782, "CON": 22768, "HER": 6132}, "uncounted": 0}
{"district": "Carrow Vale", "number": 4, "votes": {"WRK": 20207, "GRN": 7536, "LIB": 11058, "FRM": 10212, "CON": 32991, "HER": 3529}, "uncounted": 0}
{"district": "Aldermouth", "number": 4, "votes": {"WRK": 40658, "GRN": 19280, "LIB": 28366, "FRM": 13135, "CON": 49058, "HER": 8926}, "uncounted": 0}
{"district": "Northwick", "number": 4, "votes": {"WRK": 14065, "GRN": 4292, "LIB": 8123, "FRM": 5219, "CON": 18889, "HER": 2504}, "uncounted": 0}
