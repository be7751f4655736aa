IN;SP1;
PU600,500;PD8000,500,8000,4200,600,4200,600,500;PU;
PU1995,1556;PD;PA2050,1560;PA2100,1560;PA2150,1560;PA2200,1560;PA2250,1560;PA2300,1560;PA2347,1563;PA2393,1570;PA2438,1583;PA2481,1600;PA2522,1622;PA2561,1649;PA2596,1679;PA2628,1713;PA2658,1751;PA2675,1775;
PU2675,1769;PD;PA2702,1815;PA2727,1857;PA2749,1900;PA2769,1944;PA2787,1989;PA2802,2035;PA2815,2081;PA2825,2129;PA2833,2176;PA2838,2225;PA2841,2273;PA2841,2321;PA2839,2370;PA2834,2418;PA2826,2466;PA2821,2494;
PU2592,2937;PD;PA2551,2971;PA2520,3015;PA2495,3064;PA2478,3115;PA2468,3169;PA2467,3223;PA2473,3277;PA2488,3330;PA2510,3379;PA2539,3425;PA2575,3453;
PU2817,2534;PD;PA2798,2580;PA2793,2595;
PU2774,2648;PD;PA2751,2697;PA2742,2715;
PU2712,2780;PD;PA2680,2818;PA2670,2833;
PU2642,2862;PD;PA2620,2897;
PU1998,1506;PD;PA2050,1500;PA2100,1500;PA2150,1500;PA2200,1500;PA2250,1500;PA2300,1500;PA2353,1503;PA2406,1512;PA2457,1526;PA2506,1546;PA2553,1571;PA2597,1601;PA2638,1636;PA2674,1675;PA2706,1715;PA2724,1740;
PU2723,1735;PD;PA2753,1783;PA2779,1828;PA2803,1873;PA2824,1920;PA2843,1968;PA2859,2017;PA2873,2067;PA2884,2117;PA2892,2168;PA2898,2220;PA2901,2271;PA2901,2323;PA2899,2374;PA2893,2426;PA2885,2476;PA2879,2507;
PU2633,2980;PD;PA2597,3009;PA2571,3046;PA2550,3087;PA2536,3130;PA2528,3175;PA2527,3220;PA2532,3266;PA2544,3309;PA2563,3351;PA2587,3389;PA2604,3433;PA2575,3453;
PU2866,2558;PD;PA2853,2602;PA2843,2634;
PU2821,2673;PD;PA2804,2725;PA2792,2749;
PU2753,2806;PD;PA2729,2854;PA2722,2863;
PU2685,2914;PD;PA2672,2928;
PU2000,1560;PD;PA2060,1500;
PU2060,1560;PD;PA2120,1500;
PU2120,1560;PD;PA2180,1500;
PU2180,1560;PD;PA2240,1500;
PU2240,1560;PD;PA2300,1500;
PU2300,1560;PD;PA2357,1503;
PU2356,1564;PD;PA2408,1512;
PU2406,1574;PD;PA2455,1525;
PU2452,1588;PD;PA2498,1542;
PU2494,1606;PD;PA2538,1562;
PU2532,1628;PD;PA2575,1585;
PU2567,1653;PD;PA2609,1611;
PU2598,1682;PD;PA2641,1639;
PU2627,1713;PD;PA2670,1670;
PU2654,1746;PD;PA2697,1703;
PU2679,1781;PD;PA2722,1738;
PU2703,1817;PD;PA2747,1773;
PU2725,1855;PD;PA2769,1811;
PU2746,1894;PD;PA2791,1849;
PU2765,1935;PD;PA2810,1890;
PU2782,1978;PD;PA2829,1931;
PU2798,2022;PD;PA2845,1975;
PU2812,2068;PD;PA2860,2020;
PU2823,2117;PD;PA2873,2067;
PU2832,2168;PD;PA2884,2116;
PU2838,2222;PD;PA2892,2168;
PU2841,2279;PD;PA2898,2222;
PU2841,2339;PD;PA2901,2279;
PU2835,2405;PD;PA2901,2339;
PU2824,2476;PD;PA2896,2404;
PU2858,2502;PD;PA2886,2474;
PU2513,3027;PD;PA2597,2943;
PU2475,3125;PD;PA2628,2972;
PU2467,3193;PD;PA2538,3122;
PU2469,3251;PD;PA2527,3193;
PU2479,3301;PD;PA2530,3250;
PU2494,3346;PD;PA2541,3299;
PU2514,3386;PD;PA2558,3342;
PU2537,3423;PD;PA2580,3380;
PU2568,3452;PD;PA2605,3415;
PU2821,2494;PD;PA2879,2507;
PU2587,2933;PD;PA2630,2974;
PU2004,1505;PD;PA1950,1500;PA1900,1500;PA1850,1500;PA1800,1500;PA1750,1500;PA1700,1500;PA1647,1503;PA1594,1512;PA1543,1526;PA1494,1546;PA1447,1571;PA1403,1601;PA1362,1636;PA1326,1675;PA1294,1715;PA1264,1757;PA1236,1801;PA1217,1836;
PU1215,1842;PD;PA1193,1882;PA1172,1929;PA1154,1977;PA1138,2026;PA1125,2076;PA1114,2127;PA1106,2178;PA1101,2229;PA1099,2280;PA1099,2332;PA1102,2383;PA1108,2435;PA1116,2486;PA1128,2536;PA1141,2586;PA1158,2635;PA1177,2683;PA1193,2719;
PU1194,2713;PD;PA1217,2765;PA1243,2810;PA1271,2853;PA1301,2895;PA1334,2935;PA1368,2973;PA1401,3008;PA1428,3045;PA1449,3085;PA1464,3128;PA1472,3173;PA1473,3219;PA1468,3264;PA1456,3308;PA1438,3349;PA1414,3388;PA1396,3431;PA1425,3453;
PU1425,3453;PD;PA2575,3453;
PU2000,2730;PD;PA2734,2730;
PU2000,1400;PD;PA2000,1600;
PU2000,1640;PD;PA2000,1650;
PU2000,1690;PD;PA2000,1890;
PU2000,1930;PD;PA2000,1940;
PU2000,1980;PD;PA2000,2180;
PU2000,2220;PD;PA2000,2230;
PU2000,2270;PD;PA2000,2470;
PU2000,2510;PD;PA2000,2520;
PU2000,2560;PD;PA2000,2760;
PU2000,2800;PD;PA2000,2810;
PU2000,2850;PD;PA2000,3050;
PU2000,3090;PD;PA2000,3100;
PU2000,3140;PD;PA2000,3340;
PU2000,3380;PD;PA2000,3390;
PU2000,3430;PD;PA2000,3630;
PU2000,3670;PD;PA2000,3680;
PU2200,1000;PD;PA3200,1000;
PU2200,1000;PD;PA2200,1050;
PU2700,1000;PD;PA2700,1050;
PU3200,1000;PD;PA3200,1050;
PU2600,850;LB10 cm
PU2900,1400;LB1
PU4400,2700;PD4400,3700;PU;
PU4400,2860;PD4800,2860,5000,3100,5120,3360;PU;
PU5180,3340;PD5055,3070,4840,2800,4400,2800;PU;
PU3540,3600;PD5200,3600;PU;
PU3540,3600;PD3620,3340,3745,3070,3960,2800,4400,2800;PU;
PU5120,3360;LT2;PD5200,3600,5260,3600,5180,3340;PU;LT;
PU5300,2700;LB2
PU6700,3200;PD6700,3700;PU;
PU7300,3230;PD7500,3600,7560,3600,7360,3220,7300,3230;PU;
PU5840,3600;PD7500,3600;PU;
PU5840,3600;PD6040,3220;PU;
PU7500,3050;LB3
PU4400,1400;PD4400,2000;PU;
PU4400,1560;PD4800,1560,5000,1930,5060,1920,4840,1500,4400,1500;PU;
PU3740,1920;PD3960,1500,4400,1500;PU;
PU;SP0;
