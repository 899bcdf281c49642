date,mm
2026-06-01,1.1
2026-06-02,0
2026-06-03,0.8
2026-06-04,0
2026-06-05,0
2026-06-06,0
2026-06-07,0
2026-06-08,4.9
2026-06-09,42.0
2026-06-10,2.1
2026-06-11,0
2026-06-12,0
2026-06-13,0
2026-06-14,0
2026-06-15,2.9
2026-06-16,0
2026-06-17,0
2026-06-18,0
2026-06-19,0
2026-06-20,5.5
2026-06-21,0
2026-06-22,0
2026-06-23,4.4
2026-06-24,8.4
2026-06-25,0
2026-06-26,0
2026-06-27,0
2026-06-28,0
2026-06-29,0
2026-06-30,0
2026-07-01,0
2026-07-02,0
2026-07-03,0
2026-07-04,0
2026-07-05,0
2026-07-06,2.9
2026-07-07,0
2026-07-08,0.6
2026-07-09,0
2026-07-10,4.9
2026-07-11,0
2026-07-12,0
2026-07-13,0
2026-07-14,3.8
2026-07-15,5.8
2026-07-16,3.3
2026-07-17,0
2026-07-18,0
2026-07-19,0
2026-07-20,0
2026-07-21,0.7
2026-07-22,6.9
2026-07-23,0
2026-07-24,3.1
2026-07-25,4.2
2026-07-26,6.3
2026-07-27,0
2026-07-28,0
2026-07-29,0
2026-07-30,0
2026-07-31,2.7
2026-08-01,0
2026-08-02,0
2026-08-03,0
2026-08-04,0
2026-08-05,0
2026-08-06,0
2026-08-07,1.9
2026-08-08,0
2026-08-09,3.6
2026-08-10,0
2026-08-11,0
2026-08-12,0.6
2026-08-13,7.1
2026-08-14,
2026-08-15,
2026-08-16,
2026-08-17,0
2026-08-18,0.7
2026-08-19,1.7
2026-08-20,0
2026-08-21,0.6
2026-08-22,0
2026-08-23,9.0
2026-08-24,4.9
2026-08-25,0
2026-08-26,0
2026-08-27,0
2026-08-28,0
2026-08-29,3.8
2026-08-30,3.9
2026-08-31,8.0
2026-09-01,0
2026-09-02,0
2026-09-03,2.4
2026-09-04,2.0
2026-09-05,7.9
2026-09-06,0.7
2026-09-07,0
2026-09-08,0
2026-09-09,0
2026-09-10,0
2026-09-11,0
2026-09-12,0
2026-09-13,0
2026-09-14,0
2026-09-15,0
2026-09-16,2.1
2026-09-17,0
2026-09-18,0
2026-09-19,0
2026-09-20,0
2026-09-21,0
2026-09-22,0
2026-09-23,0
2026-09-24,0
2026-09-25,0
2026-09-26,0
2026-09-27,0
2026-09-28,8.3
2026-09-29,0
2026-09-30,8.7
2026-10-01,0
2026-10-02,0
2026-10-03,8.1
2026-10-04,8.7
2026-10-05,0
2026-10-06,1.7
2026-10-07,0
2026-10-08,0
2026-10-09,0
2026-10-10,0
2026-10-11,0.2
2026-10-12,0
2026-10-13,7.9
2026-10-14,7.3
2026-10-15,0
2026-10-16,0
2026-10-17,0
2026-10-18,0
2026-10-19,6.1
2026-10-20,0
2026-10-21,0
2026-10-22,0
2026-10-23,0
2026-10-24,0
2026-10-25,0.5
2026-10-26,0
2026-10-27,0
2026-10-28,0
2026-10-29,0
2026-10-30,3.4
2026-10-31,0
