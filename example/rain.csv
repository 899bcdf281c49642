date,mm
2022-11-01,0
2022-11-02,0
2022-11-03,0
2022-11-04,0
2022-11-05,0
2022-11-06,0
2022-11-07,0
2022-11-08,0
2022-11-09,0
2022-11-10,0
2022-11-11,0
2022-11-12,0
2022-11-13,0
2022-11-14,0
2022-11-15,0
2022-11-16,0
2022-11-17,0
2022-11-18,0
2022-11-19,0
2022-11-20,0
2022-11-21,0
2022-11-22,0
2022-11-23,0
2022-11-24,0
2022-11-25,0
2022-11-26,0
2022-11-27,1.8
2022-11-28,0
2022-11-29,0
2022-11-30,0
2022-12-01,0
2022-12-02,0
2022-12-03,0
2022-12-04,0
2022-12-05,0
2022-12-06,0
2022-12-07,0
2022-12-08,0
2022-12-09,7.1
2022-12-10,0
2022-12-11,0
2022-12-12,0
2022-12-13,0
2022-12-14,0
2022-12-15,0
2022-12-16,0
2022-12-17,0
2022-12-18,2.4
2022-12-19,6.0
2022-12-20,0
2022-12-21,0
2022-12-22,4.0
2022-12-23,0
2022-12-24,0
2022-12-25,0
2022-12-26,0
2022-12-27,0
2022-12-28,0
2022-12-29,4.0
2022-12-30,0
2022-12-31,0
2023-01-01,0
2023-01-02,1.4
2023-01-03,0
2023-01-04,0
2023-01-05,5.7
2023-01-06,0
2023-01-07,0
2023-01-08,0
2023-01-09,0
2023-01-10,0
2023-01-11,0
2023-01-12,0
2023-01-13,0
2023-01-14,0
2023-01-15,0
2023-01-16,0
2023-01-17,0
2023-01-18,2.7
2023-01-19,0
2023-01-20,0
2023-01-21,0
2023-01-22,0
2023-01-23,0
2023-01-24,0
2023-01-25,1.4
2023-01-26,0
2023-01-27,0
2023-01-28,0
2023-01-29,0
2023-01-30,0
2023-01-31,0
2023-02-01,0
2023-02-02,0
2023-02-03,0
2023-02-04,0
2023-02-05,0
2023-02-06,0
2023-02-07,0
2023-02-08,0
2023-02-09,0
2023-02-10,0
2023-02-11,0
2023-02-12,0
2023-02-13,0
2023-02-14,0
2023-02-15,0
2023-02-16,0
2023-02-17,0
2023-02-18,0
2023-02-19,0
2023-02-20,0
2023-02-21,0
2023-02-22,0
2023-02-23,0
2023-02-24,0
2023-02-25,0
2023-02-26,0
2023-02-27,0
2023-02-28,0
2023-03-01,0
2023-03-02,0
2023-03-03,0
2023-03-04,0
2023-03-05,0
2023-03-06,0
2023-03-07,0
2023-03-08,0
2023-03-09,0
2023-03-10,0
2023-03-11,0
2023-03-12,0
2023-03-13,0
2023-03-14,0
2023-03-15,0
2023-03-16,0
2023-03-17,0
2023-03-18,0
2023-03-19,0
2023-03-20,0
2023-03-21,3.4
2023-03-22,0
2023-03-23,0
2023-03-24,0
2023-03-25,0
2023-03-26,5.6
2023-03-27,0
2023-03-28,0
2023-03-29,7.0
2023-03-30,0
2023-03-31,0
2023-04-01,0
2023-04-02,0
2023-04-03,0
2023-04-04,6.4
2023-04-05,0
2023-04-06,0
2023-04-07,0
2023-04-08,0
2023-04-09,3.8
2023-04-10,0
2023-04-11,0
2023-04-12,0
2023-04-13,0
2023-04-14,0
2023-04-15,0
2023-04-16,0
2023-04-17,0
2023-04-18,8.0
2023-04-19,0
2023-04-20,0
2023-04-21,0
2023-04-22,0
2023-04-23,0
2023-04-24,0
2023-04-25,0
2023-04-26,0
2023-04-27,0
2023-04-28,1.3
2023-04-29,0
2023-04-30,0
2023-05-01,0
2023-05-02,0
2023-05-03,0
2023-05-04,0
2023-05-05,0
2023-05-06,0
2023-05-07,3.7
2023-05-08,0
2023-05-09,0
2023-05-10,0
2023-05-11,0
2023-05-12,0
2023-05-13,0
2023-05-14,0.5
2023-05-15,0
2023-05-16,0
2023-05-17,0
2023-05-18,0
2023-05-19,2.0
2023-05-20,2.2
2023-05-21,0
2023-05-22,1.0
2023-05-23,0
2023-05-24,0
2023-05-25,5.5
2023-05-26,0
2023-05-27,0
2023-05-28,0
2023-05-29,0
2023-05-30,6.1
2023-05-31,0
2023-06-01,0
2023-06-02,3.2
2023-06-03,0
2023-06-04,0
2023-06-05,0
2023-06-06,0
2023-06-07,0
2023-06-08,0
2023-06-09,0
2023-06-10,0
2023-06-11,0
2023-06-12,5.2
2023-06-13,6.9
2023-06-14,7.3
2023-06-15,0
2023-06-16,4.3
2023-06-17,0
2023-06-18,0
2023-06-19,0
2023-06-20,0
2023-06-21,0
2023-06-22,6.5
2023-06-23,4.2
2023-06-24,1.3
2023-06-25,0
2023-06-26,0
2023-06-27,0
2023-06-28,0
2023-06-29,0
2023-06-30,0
2023-07-01,0
2023-07-02,0
2023-07-03,0
2023-07-04,0
2023-07-05,0
2023-07-06,0
2023-07-07,0
2023-07-08,0
2023-07-09,2.6
2023-07-10,0
2023-07-11,1.8
2023-07-12,0
2023-07-13,6.9
2023-07-14,3.3
2023-07-15,0
2023-07-16,6.3
2023-07-17,0
2023-07-18,0
2023-07-19,0
2023-07-20,6.7
2023-07-21,0
2023-07-22,4.9
2023-07-23,4.5
2023-07-24,0
2023-07-25,0
2023-07-26,0
2023-07-27,7.0
2023-07-28,0
2023-07-29,0
2023-07-30,6.1
2023-07-31,4.6
2023-08-01,7.3
2023-08-02,3.9
2023-08-03,0
2023-08-04,0
2023-08-05,5.4
2023-08-06,0
2023-08-07,0
2023-08-08,0
2023-08-09,0
2023-08-10,3.8
2023-08-11,0
2023-08-12,0
2023-08-13,0
2023-08-14,3.8
2023-08-15,0.7
2023-08-16,0
2023-08-17,1.1
2023-08-18,0
2023-08-19,0
2023-08-20,0
2023-08-21,0
2023-08-22,0
2023-08-23,7.8
2023-08-24,0
2023-08-25,0
2023-08-26,0
2023-08-27,0
2023-08-28,0
2023-08-29,0
2023-08-30,0
2023-08-31,7.6
2023-09-01,0
2023-09-02,0
2023-09-03,0
2023-09-04,2.6
2023-09-05,7.7
2023-09-06,2.1
2023-09-07,0
2023-09-08,1.9
2023-09-09,2.1
2023-09-10,6.0
2023-09-11,0
2023-09-12,0
2023-09-13,0
2023-09-14,0
2023-09-15,7.8
2023-09-16,6.6
2023-09-17,0
2023-09-18,6.9
2023-09-19,0
2023-09-20,0
2023-09-21,0
2023-09-22,0
2023-09-23,0.6
2023-09-24,0
2023-09-25,0
2023-09-26,0
2023-09-27,0
2023-09-28,0
2023-09-29,0
2023-09-30,0
2023-10-01,0
2023-10-02,0
2023-10-03,0
2023-10-04,5.2
2023-10-05,7.8
2023-10-06,0
2023-10-07,0
2023-10-08,2.8
2023-10-09,0
2023-10-10,0
2023-10-11,2.9
2023-10-12,7.7
2023-10-13,0
2023-10-14,0
2023-10-15,0
2023-10-16,0
2023-10-17,0
2023-10-18,0
2023-10-19,5.7
2023-10-20,4.2
2023-10-21,0
2023-10-22,0
2023-10-23,0
2023-10-24,0
2023-10-25,0
2023-10-26,0
2023-10-27,0
2023-10-28,0
2023-10-29,0
2023-10-30,0
2023-10-31,0
2023-11-01,0
2023-11-02,0
2023-11-03,0
2023-11-04,0
2023-11-05,2.7
2023-11-06,0
2023-11-07,0
2023-11-08,0
2023-11-09,0
2023-11-10,0
2023-11-11,0
2023-11-12,0
2023-11-13,0
2023-11-14,1.6
2023-11-15,0
2023-11-16,0
2023-11-17,0
2023-11-18,0
2023-11-19,0
2023-11-20,1.2
2023-11-21,0
2023-11-22,1.3
2023-11-23,0
2023-11-24,0
2023-11-25,0
2023-11-26,0
2023-11-27,3.6
2023-11-28,0.9
2023-11-29,0
2023-11-30,0
2023-12-01,0
2023-12-02,0
2023-12-03,0
2023-12-04,0
2023-12-05,0
2023-12-06,2.0
2023-12-07,3.1
2023-12-08,0.5
2023-12-09,0
2023-12-10,0
2023-12-11,2.4
2023-12-12,0
2023-12-13,0
2023-12-14,2.7
2023-12-15,0
2023-12-16,0
2023-12-17,0
2023-12-18,0
2023-12-19,0
2023-12-20,0
2023-12-21,0
2023-12-22,0
2023-12-23,0
2023-12-24,0
2023-12-25,0
2023-12-26,0
2023-12-27,0
2023-12-28,0
2023-12-29,0
2023-12-30,0
2023-12-31,2.5
2024-01-01,0
2024-01-02,0
2024-01-03,0
2024-01-04,0
2024-01-05,0
2024-01-06,0
2024-01-07,0
2024-01-08,0
2024-01-09,0
2024-01-10,1.4
2024-01-11,0
2024-01-12,0
2024-01-13,0
2024-01-14,0.2
2024-01-15,0.4
2024-01-16,0
2024-01-17,0
2024-01-18,0
2024-01-19,0
2024-01-20,0
2024-01-21,0
2024-01-22,0
2024-01-23,0
2024-01-24,0
2024-01-25,0
2024-01-26,0
2024-01-27,0
2024-01-28,0
2024-01-29,0
2024-01-30,0
2024-01-31,0
2024-02-01,0
2024-02-02,0
2024-02-03,0
2024-02-04,0
2024-02-05,0
2024-02-06,0
2024-02-07,0
2024-02-08,0
2024-02-09,0
2024-02-10,0
2024-02-11,0
2024-02-12,0
2024-02-13,0
2024-02-14,0
2024-02-15,0
2024-02-16,0
2024-02-17,2.4
2024-02-18,0
2024-02-19,0
2024-02-20,0
2024-02-21,0
2024-02-22,0
2024-02-23,0
2024-02-24,0
2024-02-25,0
2024-02-26,0
2024-02-27,0
2024-02-28,0
2024-02-29,0
2024-03-01,0
2024-03-02,0
2024-03-03,0
2024-03-04,0
2024-03-05,0
2024-03-06,1.8
2024-03-07,0
2024-03-08,2.4
2024-03-09,0
2024-03-10,0
2024-03-11,0
2024-03-12,0
2024-03-13,0
2024-03-14,0
2024-03-15,0
2024-03-16,0
2024-03-17,0
2024-03-18,0
2024-03-19,0
2024-03-20,0
2024-03-21,0
2024-03-22,0
2024-03-23,0
2024-03-24,0
2024-03-25,0
2024-03-26,0
2024-03-27,0
2024-03-28,0
2024-03-29,0
2024-03-30,0
2024-03-31,0
2024-04-01,0
2024-04-02,0
2024-04-03,2.1
2024-04-04,0
2024-04-05,0
2024-04-06,0
2024-04-07,0
2024-04-08,0
2024-04-09,0
2024-04-10,0
2024-04-11,0
2024-04-12,0
2024-04-13,0
2024-04-14,0
2024-04-15,0
2024-04-16,0
2024-04-17,0
2024-04-18,0
2024-04-19,0
2024-04-20,0
2024-04-21,0
2024-04-22,0
2024-04-23,0
2024-04-24,0
2024-04-25,0
2024-04-26,1.8
2024-04-27,0
2024-04-28,0
2024-04-29,0
2024-04-30,0
2024-05-01,2.7
2024-05-02,0
2024-05-03,0
2024-05-04,0
2024-05-05,3.4
2024-05-06,0.6
2024-05-07,2.6
2024-05-08,0
2024-05-09,0
2024-05-10,1.8
2024-05-11,0
2024-05-12,0
2024-05-13,0
2024-05-14,0
2024-05-15,0
2024-05-16,0.5
2024-05-17,2.7
2024-05-18,1.8
2024-05-19,0
2024-05-20,1.4
2024-05-21,0
2024-05-22,0
2024-05-23,0
2024-05-24,0
2024-05-25,1.0
2024-05-26,0
2024-05-27,0
2024-05-28,0
2024-05-29,0.8
2024-05-30,0
2024-05-31,0
2024-06-01,0.2
2024-06-02,0
2024-06-03,3.0
2024-06-04,0
2024-06-05,0
2024-06-06,0
2024-06-07,0
2024-06-08,0
2024-06-09,0.4
2024-06-10,0
2024-06-11,0
2024-06-12,0
2024-06-13,2.6
2024-06-14,3.5
2024-06-15,0
2024-06-16,0
2024-06-17,0.3
2024-06-18,1.7
2024-06-19,0.6
2024-06-20,3.6
2024-06-21,0
2024-06-22,0.7
2024-06-23,0.5
2024-06-24,0
2024-06-25,0
2024-06-26,0
2024-06-27,2.3
2024-06-28,0
2024-06-29,0
2024-06-30,0
2024-07-01,2.0
2024-07-02,0
2024-07-03,0
2024-07-04,3.5
2024-07-05,0
2024-07-06,2.7
2024-07-07,2.3
2024-07-08,0
2024-07-09,0
2024-07-10,0
2024-07-11,0
2024-07-12,0
2024-07-13,0.7
2024-07-14,2.9
2024-07-15,3.5
2024-07-16,0
2024-07-17,3.5
2024-07-18,0
2024-07-19,2.1
2024-07-20,0.6
2024-07-21,3.2
2024-07-22,0.9
2024-07-23,1.1
2024-07-24,0
2024-07-25,0.8
2024-07-26,2.6
2024-07-27,3.0
2024-07-28,0
2024-07-29,1.8
2024-07-30,0
2024-07-31,0
2024-08-01,0
2024-08-02,0
2024-08-03,0
2024-08-04,3.1
2024-08-05,3.0
2024-08-06,0
2024-08-07,0
2024-08-08,0.9
2024-08-09,0
2024-08-10,0
2024-08-11,0
2024-08-12,0.3
2024-08-13,0.5
2024-08-14,0
2024-08-15,0
2024-08-16,1.3
2024-08-17,1.7
2024-08-18,0
2024-08-19,0
2024-08-20,2.5
2024-08-21,0
2024-08-22,0
2024-08-23,1.8
2024-08-24,0
2024-08-25,3.4
2024-08-26,0.5
2024-08-27,3.2
2024-08-28,1.8
2024-08-29,0
2024-08-30,0
2024-08-31,0
2024-09-01,0
2024-09-02,1.5
2024-09-03,3.3
2024-09-04,2.5
2024-09-05,0
2024-09-06,0
2024-09-07,0
2024-09-08,2.4
2024-09-09,0
2024-09-10,0
2024-09-11,0
2024-09-12,3.0
2024-09-13,0
2024-09-14,0
2024-09-15,0
2024-09-16,2.0
2024-09-17,0
2024-09-18,0
2024-09-19,0
2024-09-20,0
2024-09-21,0
2024-09-22,0
2024-09-23,0
2024-09-24,0
2024-09-25,2.8
2024-09-26,3.2
2024-09-27,0
2024-09-28,0
2024-09-29,0
2024-09-30,0
2024-10-01,0.7
2024-10-02,0
2024-10-03,1.9
2024-10-04,0
2024-10-05,0
2024-10-06,0
2024-10-07,2.5
2024-10-08,0
2024-10-09,1.4
2024-10-10,0
2024-10-11,0
2024-10-12,0
2024-10-13,0
2024-10-14,0
2024-10-15,2.6
2024-10-16,0
2024-10-17,0
2024-10-18,1.8
2024-10-19,1.0
2024-10-20,3.5
2024-10-21,0
2024-10-22,0
2024-10-23,0
2024-10-24,0
2024-10-25,0
2024-10-26,1.9
2024-10-27,0
2024-10-28,0
2024-10-29,2.2
2024-10-30,0
2024-10-31,0.6
2024-11-01,0
2024-11-02,0
2024-11-03,0
2024-11-04,0
2024-11-05,0
2024-11-06,0
2024-11-07,0
2024-11-08,0
2024-11-09,0
2024-11-10,0
2024-11-11,0
2024-11-12,0
2024-11-13,0
2024-11-14,0
2024-11-15,0
2024-11-16,0
2024-11-17,0
2024-11-18,0
2024-11-19,0
2024-11-20,0
2024-11-21,7.2
2024-11-22,0
2024-11-23,0
2024-11-24,0
2024-11-25,0
2024-11-26,0
2024-11-27,0
2024-11-28,0
2024-11-29,0
2024-11-30,0
2024-12-01,0
2024-12-02,0
2024-12-03,0
2024-12-04,0
2024-12-05,0
2024-12-06,0
2024-12-07,0
2024-12-08,0
2024-12-09,0
2024-12-10,4.4
2024-12-11,0
2024-12-12,0
2024-12-13,0
2024-12-14,0
2024-12-15,0
2024-12-16,0
2024-12-17,0
2024-12-18,0
2024-12-19,0
2024-12-20,0
2024-12-21,0
2024-12-22,0
2024-12-23,0
2024-12-24,5.9
2024-12-25,0
2024-12-26,0
2024-12-27,0
2024-12-28,0
2024-12-29,0
2024-12-30,0
2024-12-31,3.6
2025-01-01,0
2025-01-02,0
2025-01-03,0.9
2025-01-04,0
2025-01-05,0
2025-01-06,0
2025-01-07,0
2025-01-08,0
2025-01-09,0
2025-01-10,0
2025-01-11,0
2025-01-12,0
2025-01-13,0
2025-01-14,0
2025-01-15,0
2025-01-16,0
2025-01-17,0
2025-01-18,0
2025-01-19,0
2025-01-20,0
2025-01-21,0
2025-01-22,0
2025-01-23,0
2025-01-24,0
2025-01-25,0
2025-01-26,0
2025-01-27,0
2025-01-28,0
2025-01-29,0
2025-01-30,0
2025-01-31,0
2025-02-01,0
2025-02-02,0
2025-02-03,0
2025-02-04,0
2025-02-05,0
2025-02-06,0
2025-02-07,0
2025-02-08,0
2025-02-09,0
2025-02-10,0
2025-02-11,0
2025-02-12,0
2025-02-13,0
2025-02-14,0
2025-02-15,0
2025-02-16,0
2025-02-17,0
2025-02-18,0
2025-02-19,0
2025-02-20,0
2025-02-21,0
2025-02-22,0
2025-02-23,0
2025-02-24,0
2025-02-25,0
2025-02-26,0
2025-02-27,0
2025-02-28,0
2025-03-01,0
2025-03-02,0
2025-03-03,0
2025-03-04,0
2025-03-05,0
2025-03-06,0
2025-03-07,4.3
2025-03-08,0
2025-03-09,0
2025-03-10,0
2025-03-11,0
2025-03-12,9.0
2025-03-13,0
2025-03-14,0
2025-03-15,0
2025-03-16,0
2025-03-17,0
2025-03-18,0
2025-03-19,0
2025-03-20,0
2025-03-21,0
2025-03-22,7.7
2025-03-23,0
2025-03-24,0
2025-03-25,0
2025-03-26,0
2025-03-27,0
2025-03-28,0
2025-03-29,0
2025-03-30,0
2025-03-31,0
2025-04-01,0
2025-04-02,0
2025-04-03,0
2025-04-04,0
2025-04-05,0
2025-04-06,0
2025-04-07,0
2025-04-08,0
2025-04-09,0
2025-04-10,0
2025-04-11,0
2025-04-12,0
2025-04-13,0
2025-04-14,6.4
2025-04-15,0
2025-04-16,0
2025-04-17,0
2025-04-18,0
2025-04-19,0
2025-04-20,0
2025-04-21,0
2025-04-22,0
2025-04-23,0
2025-04-24,0
2025-04-25,0
2025-04-26,0
2025-04-27,0
2025-04-28,0
2025-04-29,0
2025-04-30,0
2025-05-01,11.1
2025-05-02,0
2025-05-03,0
2025-05-04,0
2025-05-05,0
2025-05-06,0
2025-05-07,0.9
2025-05-08,0
2025-05-09,0
2025-05-10,6.3
2025-05-11,0
2025-05-12,0
2025-05-13,0
2025-05-14,0
2025-05-15,6.3
2025-05-16,2.7
2025-05-17,2.4
2025-05-18,0
2025-05-19,6.0
2025-05-20,0.5
2025-05-21,0
2025-05-22,0
2025-05-23,0
2025-05-24,0
2025-05-25,0
2025-05-26,0
2025-05-27,2.8
2025-05-28,0
2025-05-29,0
2025-05-30,5.0
2025-05-31,0
2025-06-01,0
2025-06-02,0
2025-06-03,3.2
2025-06-04,0
2025-06-05,0
2025-06-06,0
2025-06-07,0
2025-06-08,0
2025-06-09,3.9
2025-06-10,1.8
2025-06-11,0
2025-06-12,0
2025-06-13,0
2025-06-14,5.7
2025-06-15,0
2025-06-16,0
2025-06-17,0
2025-06-18,0
2025-06-19,0
2025-06-20,0
2025-06-21,0
2025-06-22,0
2025-06-23,0
2025-06-24,0
2025-06-25,0
2025-06-26,8.5
2025-06-27,0
2025-06-28,0
2025-06-29,0
2025-06-30,0
2025-07-01,0
2025-07-02,0
2025-07-03,0
2025-07-04,0
2025-07-05,0
2025-07-06,0
2025-07-07,0.6
2025-07-08,0
2025-07-09,0
2025-07-10,3.9
2025-07-11,4.0
2025-07-12,8.8
2025-07-13,5.7
2025-07-14,5.0
2025-07-15,6.7
2025-07-16,2.9
2025-07-17,0
2025-07-18,0
2025-07-19,0
2025-07-20,9.0
2025-07-21,4.0
2025-07-22,0
2025-07-23,0
2025-07-24,0
2025-07-25,0
2025-07-26,0
2025-07-27,8.1
2025-07-28,0
2025-07-29,0
2025-07-30,3.4
2025-07-31,0
2025-08-01,7.4
2025-08-02,0
2025-08-03,0
2025-08-04,0
2025-08-05,0
2025-08-06,3.5
2025-08-07,0
2025-08-08,6.3
2025-08-09,0
2025-08-10,0.9
2025-08-11,0
2025-08-12,0
2025-08-13,0
2025-08-14,10.2
2025-08-15,0
2025-08-16,0
2025-08-17,4.6
2025-08-18,0.6
2025-08-19,0
2025-08-20,1.4
2025-08-21,0
2025-08-22,0
2025-08-23,5.5
2025-08-24,4.4
2025-08-25,0
2025-08-26,4.3
2025-08-27,0
2025-08-28,0
2025-08-29,2.3
2025-08-30,0
2025-08-31,3.1
2025-09-01,9.9
2025-09-02,0
2025-09-03,8.0
2025-09-04,0
2025-09-05,1.2
2025-09-06,0
2025-09-07,6.4
2025-09-08,0
2025-09-09,0
2025-09-10,0
2025-09-11,4.8
2025-09-12,8.8
2025-09-13,0
2025-09-14,7.2
2025-09-15,4.7
2025-09-16,4.2
2025-09-17,0.5
2025-09-18,0
2025-09-19,0
2025-09-20,0
2025-09-21,0
2025-09-22,0
2025-09-23,3.3
2025-09-24,7.4
2025-09-25,8.2
2025-09-26,8.9
2025-09-27,2.2
2025-09-28,0
2025-09-29,9.5
2025-09-30,0
2025-10-01,0
2025-10-02,0
2025-10-03,0
2025-10-04,0
2025-10-05,0
2025-10-06,0
2025-10-07,0
2025-10-08,0
2025-10-09,0
2025-10-10,0
2025-10-11,0
2025-10-12,1.2
2025-10-13,11.5
2025-10-14,0
2025-10-15,0
2025-10-16,0
2025-10-17,0
2025-10-18,0
2025-10-19,0
2025-10-20,6.1
2025-10-21,0
2025-10-22,0
2025-10-23,0
2025-10-24,5.1
2025-10-25,0
2025-10-26,7.4
2025-10-27,3.2
2025-10-28,9.8
2025-10-29,0
2025-10-30,0
2025-10-31,0
2025-11-01,0
2025-11-02,0
2025-11-03,0
2025-11-04,0
2025-11-05,0
2025-11-06,3.2
2025-11-07,0
2025-11-08,0
2025-11-09,0
2025-11-10,0
2025-11-11,0
2025-11-12,0
2025-11-13,0
2025-11-14,0
2025-11-15,0
2025-11-16,0
2025-11-17,0
2025-11-18,0
2025-11-19,0
2025-11-20,0
2025-11-21,0
2025-11-22,3.9
2025-11-23,5.2
2025-11-24,0
2025-11-25,0
2025-11-26,0
2025-11-27,0
2025-11-28,0
2025-11-29,0
2025-11-30,0
2025-12-01,0
2025-12-02,5.6
2025-12-03,0
2025-12-04,0
2025-12-05,0
2025-12-06,0
2025-12-07,3.2
2025-12-08,0
2025-12-09,0
2025-12-10,0
2025-12-11,0
2025-12-12,4.6
2025-12-13,0
2025-12-14,0.8
2025-12-15,0
2025-12-16,0
2025-12-17,0
2025-12-18,0
2025-12-19,0
2025-12-20,0
2025-12-21,0
2025-12-22,0
2025-12-23,0
2025-12-24,0
2025-12-25,0
2025-12-26,0
2025-12-27,0
2025-12-28,0
2025-12-29,0
2025-12-30,0
2025-12-31,1.9
2026-01-01,0
2026-01-02,0
2026-01-03,0
2026-01-04,0
2026-01-05,0
2026-01-06,0
2026-01-07,0
2026-01-08,0
2026-01-09,0
2026-01-10,3.0
2026-01-11,0
2026-01-12,0
2026-01-13,0
2026-01-14,0
2026-01-15,0
2026-01-16,0
2026-01-17,0
2026-01-18,0
2026-01-19,0
2026-01-20,0
2026-01-21,0
2026-01-22,0
2026-01-23,0
2026-01-24,0
2026-01-25,0
2026-01-26,0
2026-01-27,1.9
2026-01-28,2.7
2026-01-29,0
2026-01-30,0
2026-01-31,0
2026-02-01,0
2026-02-02,0
2026-02-03,0
2026-02-04,0
2026-02-05,0
2026-02-06,0
2026-02-07,0
2026-02-08,0
2026-02-09,0
2026-02-10,0
2026-02-11,0
2026-02-12,0
2026-02-13,0
2026-02-14,0
2026-02-15,0
2026-02-16,0
2026-02-17,4.5
2026-02-18,0
2026-02-19,1.0
2026-02-20,0
2026-02-21,1.5
2026-02-22,0
2026-02-23,0
2026-02-24,0
2026-02-25,0
2026-02-26,0
2026-02-27,0
2026-02-28,0
2026-03-01,0
2026-03-02,0
2026-03-03,0
2026-03-04,0
2026-03-05,0
2026-03-06,0
2026-03-07,0
2026-03-08,0
2026-03-09,0
2026-03-10,0
2026-03-11,0
2026-03-12,0
2026-03-13,0
2026-03-14,0
2026-03-15,0
2026-03-16,0
2026-03-17,0
2026-03-18,0
2026-03-19,0
2026-03-20,0
2026-03-21,0
2026-03-22,0
2026-03-23,0
2026-03-24,0
2026-03-25,0
2026-03-26,0
2026-03-27,0
2026-03-28,0
2026-03-29,0
2026-03-30,0
2026-03-31,0
2026-04-01,0
2026-04-02,0
2026-04-03,0
2026-04-04,0
2026-04-05,0
2026-04-06,0
2026-04-07,0
2026-04-08,2.7
2026-04-09,0
2026-04-10,0
2026-04-11,0
2026-04-12,0
2026-04-13,0
2026-04-14,0
2026-04-15,0
2026-04-16,0
2026-04-17,0
2026-04-18,0
2026-04-19,0
2026-04-20,3.0
2026-04-21,0
2026-04-22,0
2026-04-23,0
2026-04-24,0
2026-04-25,0
2026-04-26,0
2026-04-27,0
2026-04-28,0
2026-04-29,0
2026-04-30,0
2026-05-01,0
2026-05-02,0
2026-05-03,2.6
2026-05-04,4.4
2026-05-05,0
2026-05-06,0
2026-05-07,0
2026-05-08,5.2
2026-05-09,0
2026-05-10,0
2026-05-11,5.8
2026-05-12,0
2026-05-13,0
2026-05-14,0
2026-05-15,0
2026-05-16,0
2026-05-17,0.3
2026-05-18,1.7
2026-05-19,0
2026-05-20,0
2026-05-21,1.8
2026-05-22,0
2026-05-23,0
2026-05-24,0
2026-05-25,1.0
2026-05-26,5.2
2026-05-27,0
2026-05-28,0
2026-05-29,5.9
2026-05-30,0
2026-05-31,0
2026-06-01,1.1
2026-06-02,0
2026-06-03,0.8
2026-06-04,0
2026-06-05,0
2026-06-06,0
2026-06-07,0
2026-06-08,4.9
2026-06-09,42.0
2026-06-10,2.1
2026-06-11,0
2026-06-12,0
2026-06-13,0
2026-06-14,0
2026-06-15,2.9
2026-06-16,0
2026-06-17,0
2026-06-18,0
2026-06-19,0
2026-06-20,5.5
2026-06-21,0
2026-06-22,0
2026-06-23,4.4
2026-06-24,8.4
2026-06-25,0
2026-06-26,0
2026-06-27,0
2026-06-28,0
2026-06-29,0
2026-06-30,0
2026-07-01,0
2026-07-02,0
2026-07-03,0
2026-07-04,0
2026-07-05,0
2026-07-06,2.9
2026-07-07,0
2026-07-08,0.6
2026-07-09,0
2026-07-10,4.9
2026-07-11,0
2026-07-12,0
2026-07-13,0
2026-07-14,3.8
2026-07-15,5.8
2026-07-16,3.3
2026-07-17,0
2026-07-18,0
2026-07-19,0
2026-07-20,0
2026-07-21,0.7
2026-07-22,6.9
2026-07-23,0
2026-07-24,3.1
2026-07-25,4.2
2026-07-26,6.3
2026-07-27,0
2026-07-28,0
2026-07-29,0
2026-07-30,0
2026-07-31,2.7
2026-08-01,0
2026-08-02,0
2026-08-03,0
2026-08-04,0
2026-08-05,0
2026-08-06,0
2026-08-07,1.9
2026-08-08,0
2026-08-09,3.6
2026-08-10,0
2026-08-11,0
2026-08-12,0.6
2026-08-13,7.1
2026-08-14,
2026-08-15,
2026-08-16,
2026-08-17,0
2026-08-18,0.7
2026-08-19,1.7
2026-08-20,0
2026-08-21,0.6
2026-08-22,0
2026-08-23,9.0
2026-08-24,4.9
2026-08-25,0
2026-08-26,0
2026-08-27,0
2026-08-28,0
2026-08-29,3.8
2026-08-30,3.9
2026-08-31,8.0
2026-09-01,0
2026-09-02,0
2026-09-03,2.4
2026-09-04,2.0
2026-09-05,7.9
2026-09-06,0.7
2026-09-07,0
2026-09-08,0
2026-09-09,0
2026-09-10,0
2026-09-11,0
2026-09-12,0
2026-09-13,0
2026-09-14,0
2026-09-15,0
2026-09-16,2.1
2026-09-17,0
2026-09-18,0
2026-09-19,0
2026-09-20,0
2026-09-21,0
2026-09-22,0
2026-09-23,0
2026-09-24,0
2026-09-25,0
2026-09-26,0
2026-09-27,0
2026-09-28,8.3
2026-09-29,0
2026-09-30,8.7
2026-10-01,0
2026-10-02,0
2026-10-03,8.1
2026-10-04,8.7
2026-10-05,0
2026-10-06,1.7
2026-10-07,0
2026-10-08,0
2026-10-09,0
2026-10-10,0
2026-10-11,0.2
2026-10-12,0
2026-10-13,7.9
2026-10-14,7.3
2026-10-15,0
2026-10-16,0
2026-10-17,0
2026-10-18,0
2026-10-19,6.1
2026-10-20,0
2026-10-21,0
2026-10-22,0
2026-10-23,0
2026-10-24,0
2026-10-25,0.5
2026-10-26,0
2026-10-27,0
2026-10-28,0
2026-10-29,0
2026-10-30,3.4
2026-10-31,0
