4013065 objects in 42862214 words
pause (target_met) after [9106, 1378, 227, 41, 10]: 7 pages
pause (target_met) after [1819, 296, 48]: 6 pages
pause (target_met) after [9680, 1486, 245, 39, 11]: 6 pages
pause (target_met) after [1193, 194, 31]: 6 pages
pause (target_met) after [10385, 1581, 257, 42, 10]: 6 pages
pause (target_met) after [543, 87, 19]: 0 pages
pause (target_met) after [9185, 1445, 236, 39, 10]: 8 pages
pause (target_met) after [2426, 381, 66, 9]: 5 pages
pause (target_met) after [9906, 1556, 256, 44, 16]: 4 pages
pause (target_met) after [1808, 300, 48]: 8 pages
pause (target_met) after [10480, 1646, 264, 44, 10]: 5 pages
pause (target_met) after [1150, 184, 33, 9]: 0 pages
pause (target_met) after [11225, 1778, 286, 52, 10]: 6 pages
pause (target_met) after [429, 72, 14]: 0 pages
pause (target_met) after [9874, 1575, 257, 43, 12]: 5 pages
pause (target_met) after [2398, 397, 63, 10]: 0 pages
pause (target_met) after [10619, 1672, 270, 48, 12]: 8 pages
pause (target_met) after [1707, 277, 51]: 7 pages
pause (target_met) after [11096, 1766, 295, 54, 13]: 6 pages
pause (target_met) after [1008, 166, 27]: 8 pages
pause (target_met) after [11756, 1868, 316, 51, 11]: 5 pages
pause (target_met) after [309, 56, 11]: 0 pages
pause (target_met) after [10060, 1618, 272, 48, 9]: 5 pages
pause (target_met) after [2287, 366, 68, 10]: 0 pages
7624548 objects at the end, digest 5a05bc3733ef2c39
