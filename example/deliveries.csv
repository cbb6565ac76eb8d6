date,requested,delivered
2025-04-01,900,900
2025-04-02,900,900
2025-04-03,900,900
2025-04-04,900,900
2025-04-05,800,800
2025-04-06,800,800
2025-04-07,900,900
2025-04-08,900,900
2025-04-09,900,900
2025-04-10,900,900
2025-04-11,900,900
2025-04-12,800,800
2025-04-13,800,800
2025-04-14,900,900
2025-04-15,900,900
2025-04-16,900,900
2025-04-17,900,900
2025-04-18,900,900
2025-04-19,800,800
2025-04-20,800,800
2025-04-21,900,900
2025-04-22,900,900
2025-04-23,900,900
2025-04-24,900,900
2025-04-25,900,900
2025-04-26,800,800
2025-04-27,800,800
2025-04-28,900,900
2025-04-29,900,900
2025-04-30,900,900
2025-05-01,800,800
2025-05-02,800,800
2025-05-03,700,700
2025-05-04,700,700
2025-05-05,800,800
2025-05-06,800,800
2025-05-07,800,800
2025-05-08,800,800
2025-05-09,800,800
2025-05-10,700,700
2025-05-11,700,700
2025-05-12,800,800
2025-05-13,800,800
2025-05-14,800,800
2025-05-15,800,800
2025-05-16,800,800
2025-05-17,700,700
2025-05-18,700,700
2025-05-19,800,800
2025-05-20,800,800
2025-05-21,800,800
2025-05-22,800,800
2025-05-23,800,800
2025-05-24,700,700
2025-05-25,700,700
2025-05-26,800,800
2025-05-27,800,800
2025-05-28,800,800
2025-05-29,800,800
2025-05-30,800,800
2025-05-31,700,700
2025-06-01,600,600
2025-06-02,700,700
2025-06-03,700,700
2025-06-04,700,700
2025-06-05,700,700
2025-06-06,700,700
2025-06-07,600,600
2025-06-08,600,600
2025-06-09,700,700
2025-06-10,700,700
2025-06-11,700,700
2025-06-12,700,700
2025-06-13,700,700
2025-06-14,600,600
2025-06-15,600,600
2025-06-16,700,700
2025-06-17,700,700
2025-06-18,700,700
2025-06-19,700,700
2025-06-20,700,700
2025-06-21,600,600
2025-06-22,600,600
2025-06-23,700,700
2025-06-24,700,700
2025-06-25,700,700
2025-06-26,700,700
2025-06-27,700,700
2025-06-28,600,600
2025-06-29,600,600
2025-06-30,700,700
2025-07-01,700,700
2025-07-02,700,700
2025-07-03,700,700
2025-07-04,700,700
2025-07-05,600,600
2025-07-06,600,600
2025-07-07,700,700
2025-07-08,700,700
2025-07-09,700,700
2025-07-10,700,700
2025-07-11,700,700
2025-07-12,600,600
2025-07-13,600,600
2025-07-14,700,700
2025-07-15,700,700
2025-07-16,700,700
2025-07-17,700,700
2025-07-18,700,700
2025-07-19,600,600
2025-07-20,600,600
2025-07-21,700,700
2025-07-22,700,700
2025-07-23,700,700
2025-07-24,700,700
2025-07-25,700,700
2025-07-26,600,600
2025-07-27,600,600
2025-07-28,700,700
2025-07-29,700,700
2025-07-30,700,700
2025-07-31,700,700
2025-08-01,700,700
2025-08-02,600,600
2025-08-03,600,600
2025-08-04,700,700
2025-08-05,700,700
2025-08-06,700,700
2025-08-07,700,700
2025-08-08,700,700
2025-08-09,600,600
2025-08-10,600,600
2025-08-11,0,0
2025-08-12,0,0
2025-08-13,0,0
2025-08-14,0,0
2025-08-15,0,0
2025-08-16,0,0
2025-08-17,0,0
2025-08-18,0,0
2025-08-19,0,0
2025-08-20,0,0
2025-08-21,700,700
2025-08-22,700,700
2025-08-23,600,600
2025-08-24,600,600
2025-08-25,700,700
2025-08-26,700,700
2025-08-27,700,700
2025-08-28,700,700
2025-08-29,700,700
2025-08-30,600,600
2025-08-31,600,600
2025-09-01,800,800
2025-09-02,800,800
2025-09-03,800,800
2025-09-04,800,800
2025-09-05,800,800
2025-09-06,700,700
2025-09-07,700,700
2025-09-08,800,800
2025-09-09,800,800
2025-09-10,800,800
2025-09-11,800,800
2025-09-12,800,800
2025-09-13,700,700
2025-09-14,700,700
2025-09-15,800,800
2025-09-16,800,800
2025-09-17,800,800
2025-09-18,800,800
2025-09-19,800,800
2025-09-20,700,700
2025-09-21,700,700
2025-09-22,800,800
2025-09-23,800,800
2025-09-24,800,800
2025-09-25,800,800
2025-09-26,800,800
2025-09-27,700,700
2025-09-28,700,700
2025-09-29,800,800
2025-09-30,800,800
2025-10-01,950,950
2025-10-02,950,950
2025-10-03,950,950
2025-10-04,850,850
2025-10-05,850,850
2025-10-06,950,950
2025-10-07,950,950
2025-10-08,950,950
2025-10-09,950,950
2025-10-10,950,950
2025-10-11,850,850
2025-10-12,850,850
2025-10-13,950,950
2025-10-14,950,950
2025-10-15,950,950
2025-10-16,950,950
2025-10-17,950,950
2025-10-18,850,850
2025-10-19,850,850
2025-10-20,950,950
2025-10-21,950,950
2025-10-22,950,950
2025-10-23,950,950
2025-10-24,950,950
2025-10-25,850,850
2025-10-26,850,850
2025-10-27,950,950
2025-10-28,950,950
2025-10-29,950,950
2025-10-30,950,950
2025-10-31,950,950
2025-11-01,950,950
2025-11-02,950,950
2025-11-03,1050,1050
2025-11-04,1050,1050
2025-11-05,1050,1050
2025-11-06,1050,1050
2025-11-07,1050,1050
2025-11-08,950,950
2025-11-09,950,950
2025-11-10,1050,1050
2025-11-11,1050,1050
2025-11-12,1050,1050
2025-11-13,1050,1050
2025-11-14,1050,1050
2025-11-15,950,950
2025-11-16,950,950
2025-11-17,1050,1050
2025-11-18,1050,1050
2025-11-19,1050,1050
2025-11-20,1050,1050
2025-11-21,1050,1050
2025-11-22,950,950
2025-11-23,950,950
2025-11-24,1050,1050
2025-11-25,1050,1050
2025-11-26,1050,1050
2025-11-27,1050,1050
2025-11-28,1050,1050
2025-11-29,950,950
2025-11-30,950,950
2025-12-01,1150,1150
2025-12-02,1150,1150
2025-12-03,1150,1150
2025-12-04,1150,1150
2025-12-05,1150,1150
2025-12-06,1050,1050
2025-12-07,1050,1050
2025-12-08,1150,1150
2025-12-09,1150,1150
2025-12-10,1150,1150
2025-12-11,1150,1150
2025-12-12,1150,1150
2025-12-13,1050,1050
2025-12-14,1050,1050
2025-12-15,1150,1150
2025-12-16,1150,1150
2025-12-17,1150,1150
2025-12-18,1150,1150
2025-12-19,1150,1150
2025-12-20,1050,1050
2025-12-21,1050,1050
2025-12-22,1150,1150
2025-12-23,1150,1150
2025-12-24,1150,1150
2025-12-25,1150,1150
2025-12-26,1150,1150
2025-12-27,1050,1050
2025-12-28,1050,1050
2025-12-29,1150,1150
2025-12-30,1150,1150
2025-12-31,1150,1150
2026-01-01,1200,1200
2026-01-02,1200,1200
2026-01-03,1100,1100
2026-01-04,1100,1100
2026-01-05,1200,1200
2026-01-06,1200,1200
2026-01-07,1200,1200
2026-01-08,1200,1200
2026-01-09,1200,1200
2026-01-10,1100,1100
2026-01-11,1100,1100
2026-01-12,1200,1200
2026-01-13,1200,1200
2026-01-14,1200,500
2026-01-15,1200,1200
2026-01-16,1200,1200
2026-01-17,1100,1100
2026-01-18,1100,1100
2026-01-19,1200,1200
2026-01-20,1200,1200
2026-01-21,1200,1200
2026-01-22,1200,1200
2026-01-23,1200,1200
2026-01-24,1100,1100
2026-01-25,1100,1100
2026-01-26,1200,1200
2026-01-27,1200,1200
2026-01-28,1200,1200
2026-01-29,1200,1200
2026-01-30,1200,1200
2026-01-31,1100,1100
2026-02-01,1050,1050
2026-02-02,1150,1150
2026-02-03,1150,1150
2026-02-04,1150,1150
2026-02-05,1150,1150
2026-02-06,1150,1150
2026-02-07,1050,1050
2026-02-08,1050,1050
2026-02-09,1150,1150
2026-02-10,1150,1150
2026-02-11,1150,1150
2026-02-12,1150,1150
2026-02-13,1150,1150
2026-02-14,1050,1050
2026-02-15,1050,1050
2026-02-16,1150,1150
2026-02-17,1150,1150
2026-02-18,1150,1150
2026-02-19,1150,1150
2026-02-20,1150,1150
2026-02-21,1050,1050
2026-02-22,1050,1050
2026-02-23,1150,1150
2026-02-24,1150,1150
2026-02-25,1150,1150
2026-02-26,1150,1150
2026-02-27,1150,1150
2026-02-28,1050,1050
2026-03-01,900,900
2026-03-02,1000,1000
2026-03-03,1000,1000
2026-03-04,1000,1000
2026-03-05,1000,1000
2026-03-06,1000,1000
2026-03-07,900,900
2026-03-08,900,900
2026-03-09,1000,1000
2026-03-10,1000,1000
2026-03-11,1000,1000
2026-03-12,1000,1000
2026-03-13,1000,1000
2026-03-14,900,900
2026-03-15,900,900
2026-03-16,1000,1000
2026-03-17,1000,1000
2026-03-18,1000,1000
2026-03-19,1000,1000
2026-03-20,1000,1000
2026-03-21,900,900
2026-03-22,900,900
2026-03-23,1000,1000
2026-03-24,1000,1000
2026-03-25,1000,1000
2026-03-26,1000,1000
2026-03-27,1000,1000
2026-03-28,900,900
2026-03-29,900,900
2026-03-30,1000,1000
2026-03-31,1000,1000
2026-04-01,1020,1020
2026-04-02,1020,1020
2026-04-03,1020,1020
2026-04-04,920,920
2026-04-05,920,920
2026-04-06,1020,1020
2026-04-07,1020,1020
2026-04-08,1020,1020
2026-04-09,1020,1020
2026-04-10,1020,1020
2026-04-11,920,920
2026-04-12,920,920
2026-04-13,1020,1020
2026-04-14,1020,1020
2026-04-15,1020,1020
2026-04-16,1020,1020
2026-04-17,1020,1020
2026-04-18,920,920
2026-04-19,920,920
2026-04-20,1020,1020
2026-04-21,1020,1020
2026-04-22,1020,1020
2026-04-23,1020,1020
2026-04-24,1020,1020
2026-04-25,920,920
2026-04-26,920,920
2026-04-27,1020,1020
2026-04-28,1020,1020
2026-04-29,1020,1020
2026-04-30,1020,1020
2026-05-01,920,920
2026-05-02,820,820
2026-05-03,820,820
2026-05-04,920,920
2026-05-05,920,920
2026-05-06,920,920
2026-05-07,920,920
2026-05-08,920,920
2026-05-09,820,820
2026-05-10,820,820
2026-05-11,920,920
2026-05-12,920,920
2026-05-13,920,920
2026-05-14,920,920
2026-05-15,920,920
2026-05-16,820,820
2026-05-17,820,820
2026-05-18,920,920
2026-05-19,920,920
2026-05-20,920,920
2026-05-21,920,920
2026-05-22,920,920
2026-05-23,820,820
2026-05-24,820,820
2026-05-25,920,920
2026-05-26,920,920
2026-05-27,920,920
2026-05-28,920,920
2026-05-29,920,920
2026-05-30,820,820
2026-05-31,820,820
2026-06-01,820,820
2026-06-02,820,820
2026-06-03,820,820
2026-06-04,820,820
2026-06-05,820,820
2026-06-06,720,720
2026-06-07,720,720
2026-06-08,820,820
2026-06-09,820,820
2026-06-10,820,820
2026-06-11,820,820
2026-06-12,820,820
2026-06-13,720,720
2026-06-14,720,720
2026-06-15,820,820
2026-06-16,820,820
2026-06-17,820,820
2026-06-18,820,820
2026-06-19,820,820
2026-06-20,720,720
2026-06-21,720,720
2026-06-22,820,820
2026-06-23,820,820
2026-06-24,820,820
2026-06-25,820,820
2026-06-26,820,820
2026-06-27,720,720
2026-06-28,720,720
2026-06-29,820,820
2026-06-30,820,820
2026-07-01,820,820
2026-07-02,820,820
2026-07-03,820,820
2026-07-04,720,720
2026-07-05,720,720
2026-07-06,200,200
2026-07-07,200,200
2026-07-08,200,200
2026-07-09,200,200
2026-07-10,200,200
2026-07-11,200,200
2026-07-12,200,200
2026-07-13,820,820
2026-07-14,820,820
2026-07-15,820,820
2026-07-16,820,820
2026-07-17,820,820
2026-07-18,720,720
2026-07-19,720,720
2026-07-20,820,820
2026-07-21,820,820
2026-07-22,820,820
2026-07-23,820,820
2026-07-24,820,820
2026-07-25,720,720
2026-07-26,720,720
2026-07-27,820,820
2026-07-28,820,820
2026-07-29,820,820
2026-07-30,820,820
2026-07-31,820,820
2026-08-01,720,720
2026-08-02,720,720
2026-08-03,820,820
2026-08-04,820,820
2026-08-05,820,820
2026-08-06,820,820
2026-08-07,820,820
2026-08-08,720,720
2026-08-09,720,720
2026-08-10,820,820
2026-08-11,820,820
2026-08-12,820,820
2026-08-13,820,820
2026-08-14,820,820
2026-08-15,720,720
2026-08-16,720,720
2026-08-17,820,820
2026-08-18,820,820
2026-08-19,820,820
2026-08-20,820,820
2026-08-21,820,820
2026-08-22,720,720
2026-08-23,720,720
2026-08-24,820,820
2026-08-25,820,820
2026-08-26,820,820
2026-08-27,820,820
2026-08-28,820,820
2026-08-29,720,720
2026-08-30,720,720
2026-08-31,820,820
2026-09-01,920,920
2026-09-02,920,920
2026-09-03,920,920
2026-09-04,920,920
2026-09-05,820,820
2026-09-06,820,820
2026-09-07,920,920
2026-09-08,920,920
2026-09-09,920,920
2026-09-10,920,920
2026-09-11,920,920
2026-09-12,820,820
2026-09-13,820,820
2026-09-14,920,920
2026-09-15,920,920
2026-09-16,920,920
2026-09-17,920,920
2026-09-18,920,920
2026-09-19,820,820
2026-09-20,820,820
2026-09-21,920,920
2026-09-22,920,920
2026-09-23,920,920
2026-09-24,920,920
2026-09-25,920,920
2026-09-26,820,820
2026-09-27,820,820
2026-09-28,920,920
2026-09-29,920,920
2026-09-30,920,920
2026-10-01,1070,1070
2026-10-02,1070,1070
2026-10-03,970,970
2026-10-04,970,970
2026-10-05,1070,1070
2026-10-06,1070,1070
2026-10-07,1070,1070
2026-10-08,1070,1070
2026-10-09,1070,1070
2026-10-10,970,970
2026-10-11,970,970
2026-10-12,1070,1070
2026-10-13,1070,1070
2026-10-14,1070,1070
2026-10-15,1070,1070
2026-10-16,1070,1070
2026-10-17,970,970
2026-10-18,970,970
2026-10-19,1070,1070
2026-10-20,1070,1070
2026-10-21,1070,1070
2026-10-22,1070,1070
2026-10-23,1070,1070
2026-10-24,970,970
2026-10-25,970,970
2026-10-26,1070,1070
2026-10-27,1070,1070
2026-10-28,1070,1070
2026-10-29,1070,1070
2026-10-30,1070,1070
2026-10-31,970,970
2026-11-01,1070,1070
2026-11-02,1170,1170
2026-11-03,1170,1170
2026-11-04,1170,1170
2026-11-05,1170,1170
2026-11-06,1170,1170
2026-11-07,1070,1070
2026-11-08,1070,1070
2026-11-09,1170,1170
2026-11-10,1170,1170
2026-11-11,1170,1170
2026-11-12,1170,1170
2026-11-13,1170,1170
2026-11-14,1070,1070
2026-11-15,1070,1070
2026-11-16,1170,1170
2026-11-17,1170,1170
2026-11-18,1170,1170
2026-11-19,1170,1170
2026-11-20,1170,1170
2026-11-21,1070,1070
2026-11-22,1070,1070
2026-11-23,1170,1170
2026-11-24,1170,1170
2026-11-25,1170,1170
2026-11-26,1170,1170
2026-11-27,1170,1170
2026-11-28,1070,1070
2026-11-29,1070,1070
2026-11-30,1170,1170
2026-12-01,1270,1270
2026-12-02,1270,1270
2026-12-03,1270,500
2026-12-04,1270,1270
2026-12-05,1170,1170
2026-12-06,1170,1170
2026-12-07,1270,1270
2026-12-08,1270,1270
2026-12-09,1270,1270
2026-12-10,1270,1270
2026-12-11,1270,1270
2026-12-12,1170,1170
2026-12-13,1170,1170
2026-12-14,1270,1270
2026-12-15,1270,1270
2026-12-16,1270,1270
2026-12-17,1270,1270
2026-12-18,1270,1270
2026-12-19,1170,1170
2026-12-20,1170,1170
2026-12-21,1270,1270
2026-12-22,1270,1270
2026-12-23,1270,1270
2026-12-24,1270,1270
2026-12-25,1270,1270
2026-12-26,1170,1170
2026-12-27,1170,1170
2026-12-28,1270,1270
2026-12-29,1270,1270
2026-12-30,1270,1270
2026-12-31,1270,1270
2027-01-01,1320,1320
2027-01-02,1220,1220
2027-01-03,1220,1220
2027-01-04,1320,1320
2027-01-05,1320,1320
2027-01-06,1320,1320
2027-01-07,1320,1320
