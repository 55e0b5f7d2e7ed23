  2 | 520,320 590,435 710,375 | 475,225 480,470 590,290 770,405 | 485,375 560,270 615,430 785,340 770,465
  3 | 475,425 555,265 725,225 | 510,240 610,320 575,450 720,485 | 480,225 490,460 655,260 785,230 785,380
  4 | 505,315 575,415 700,285 | 485,230 530,445 640,325 785,370 | 550,275 645,355 630,480 785,315 760,480
  5 | 495,260 605,365 770,420 | 475,230 490,400 620,270 755,430 | 495,360 480,485 585,260 780,230 780,410
  6 | 510,435 730,405 785,265 | 505,470 620,355 680,230 780,370 | 485,265 525,395 650,430 785,355 770,485
  7 | 560,260 550,390 705,345 | 470,225 530,335 555,465 745,470 | 470,375 550,260 555,465 780,235 780,385
  8 | 500,320 595,420 770,480 | 475,370 590,270 580,485 770,410 | 470,315 495,475 575,225 780,295 775,455
  9 | 530,305 600,475 785,295 | 470,340 550,245 570,420 760,480 | 505,255 595,350 615,485 785,255 785,385
 10 | 570,335 770,275 785,455 | 495,375 585,470 655,245 780,360 | 480,335 575,245 640,385 785,235 775,460
 11 | 500,430 555,305 705,345 | 550,235 540,480 615,345 775,430 | 470,270 495,415 580,325 615,485 770,390
 12 | 505,295 605,380 775,290 | 595,430 700,235 725,475 785,360 | 470,385 635,245 615,425 780,265 765,460
 13 | 470,430 530,295 750,385 | 515,340 590,225 645,395 755,465 | 470,225 475,445 660,245 645,480 770,370
 14 | 615,410 765,225 775,485 | 540,320 625,230 585,480 785,395 | 530,225 535,465 610,365 785,245 785,470
 15 | 535,295 540,480 745,330 | 535,245 585,475 665,285 765,480 | 475,245 580,310 640,430 785,225 785,390
 16 | 575,245 585,410 765,410 | 470,390 510,270 555,485 775,375 | 495,285 515,445 615,330 780,285 775,460
 17 | 565,295 560,465 700,280 | 505,340 510,480 640,225 785,445 | 480,235 540,375 615,270 645,445 770,390
 18 | 500,225 575,460 765,365 | 540,310 560,485 730,485 775,370 | 505,245 470,460 650,280 780,255 780,455
 19 | 485,365 545,235 705,295 | 470,410 525,240 615,470 770,485 | 475,305 515,420 635,455 785,245 785,380
 20 | 520,415 700,265 760,455 | 525,280 585,430 650,320 775,385 | 490,480 575,385 645,255 785,240 755,475
 21 | 470,300 520,470 750,305 | 485,295 590,450 645,340 745,460 | 495,230 490,360 620,440 780,235 780,385
 22 | 470,370 590,485 745,460 | 470,335 480,485 595,245 595,375 | 500,275 585,455 645,315 780,230 775,450
 23 | 475,270 595,320 775,265 | 540,265 655,345 785,350 785,485 | 475,230 480,385 580,295 590,450 780,270
 24 | 520,260 700,245 730,440 | 470,485 570,230 550,390 765,420 | 470,225 570,295 570,430 785,335 780,460
 25 | 545,250 605,385 695,230 | 515,225 495,425 610,325 610,475 | 505,485 585,240 585,380 785,225 780,395
 26 | 580,225 580,415 745,480 | 515,405 565,285 730,465 785,350 | 470,225 610,430 665,240 775,300 780,460
 27 | 500,335 715,240 730,400 | 470,245 520,475 595,380 740,480 | 510,340 620,230 620,470 785,240 780,395
 28 | 580,260 740,320 770,460 | 500,315 600,235 605,395 785,395 | 495,445 650,265 630,480 775,290 765,480
 29 | 525,225 525,370 785,225 | 500,230 615,410 655,275 770,480 | 500,305 510,470 600,375 780,240 775,390
 30 | 470,235 490,360 730,400 | 470,400 525,225 615,435 780,380 | 500,480 580,385 625,245 780,315 785,460
 31 | 515,455 755,225 735,465 | 475,230 535,475 685,250 760,485 | 520,400 580,235 640,440 785,255 780,390
 32 | 480,255 545,390 730,325 | 490,225 500,400 720,480 785,370 | 470,370 555,270 560,475 775,310 760,475
 33 | 480,385 600,475 780,240 | 505,315 515,480 625,355 770,445 | 500,225 555,400 630,260 780,230 785,395
 34 | 520,270 770,270 785,450 | 485,280 495,480 595,365 785,360 | 485,395 575,280 635,435 785,245 755,475
 35 | 585,265 620,475 775,275 | 490,415 610,485 675,240 770,440 | 475,265 525,430 590,305 645,465 780,225
 36 | 505,480 575,340 780,425 | 540,225 550,485 675,265 785,345 | 470,225 495,405 635,255 625,465 750,470
 37 | 570,260 555,405 785,350 | 475,470 570,255 580,380 760,480 | 480,420 560,310 635,475 780,240 775,400
 38 | 510,410 570,280 720,445 | 475,285 590,385 730,465 785,350 | 470,230 605,355 610,485 785,300 760,475
 39 | 610,455 750,300 785,485 | 485,350 610,245 595,445 765,470 | 495,235 485,470 600,325 780,225 775,405
 40 | 500,225 480,400 785,365 | 505,345 520,470 580,225 765,400 | 505,275 545,390 635,480 785,245 765,480
 41 | 520,230 520,475 710,230 | 525,485 600,390 640,240 745,465 | 505,335 560,225 645,465 785,240 785,390
 42 | 630,480 770,275 785,425 | 525,390 640,250 740,480 785,360 | 495,295 510,460 605,355 770,345 765,475
 43 | 485,350 730,320 745,480 | 560,345 545,470 665,230 735,485 | 505,225 530,390 635,260 640,485 785,300
 44 | 470,330 735,450 785,280 | 470,240 590,295 610,450 775,410 | 470,335 535,230 640,375 770,350 750,485
 45 | 580,285 615,470 760,430 | 490,420 585,330 665,225 720,480 | 490,225 545,345 555,485 780,230 770,420
 46 | 475,405 570,245 740,345 | 560,285 630,400 730,485 785,370 | 475,250 545,350 650,420 780,230 775,485
 47 | 590,315 715,245 740,445 | 540,225 540,370 610,470 750,480 | 490,400 640,235 635,485 780,255 780,405
 48 | 475,290 550,445 705,225 | 490,225 635,265 615,390 785,405 | 495,245 585,435 630,315 770,360 755,485
 49 | 575,375 750,355 760,480 | 525,320 615,235 780,355 760,480 | 475,340 540,235 490,485 590,385 785,350
 50 | 555,480 730,250 735,375 | 565,225 610,465 650,340 770,410 | 500,315 595,225 585,415 780,260 765,460
 51 | 545,270 525,415 720,285 | 500,350 470,485 555,235 730,480 | 480,225 525,340 660,380 780,230 785,375
 52 | 505,290 530,425 785,445 | 480,475 575,275 730,480 785,350 | 525,335 610,225 635,480 775,305 760,470
 53 | 510,355 710,340 755,225 | 485,435 560,300 610,475 755,460 | 570,345 630,225 625,455 785,260 780,395
 54 | 470,350 525,230 545,470 | 500,270 665,350 725,480 785,370 | 505,330 600,225 570,470 780,335 785,485
 55 | 485,230 540,435 740,470 | 550,335 655,230 605,480 760,475 | 475,325 555,225 555,485 625,365 785,355
 56 | 480,395 720,275 720,400 | 560,250 565,450 730,465 785,355 | 470,350 515,485 605,230 605,385 785,420
 57 | 475,350 605,380 780,280 | 470,280 480,470 570,380 770,420 | 470,250 610,285 645,410 785,360 770,485
 58 | 500,430 560,230 785,485 | 500,225 470,475 620,305 725,475 | 500,475 575,375 650,225 780,245 780,375
 59 | 575,360 630,470 700,245 | 490,315 475,465 735,480 785,355 | 560,440 660,235 785,230 785,360 775,485
 60 | 535,485 745,305 780,465 | 515,235 480,485 665,295 785,425 | 480,335 590,225 595,395 780,225 780,370
 61 | 565,365 600,485 735,320 | 515,230 535,380 635,280 600,485 | 525,300 600,395 780,225 780,355 765,485
 62 | 475,235 590,305 780,380 | 515,225 620,455 680,260 785,400 | 475,450 545,345 615,230 605,485 775,325
 63 | 475,345 495,475 755,465 | 475,235 480,460 580,315 785,485 | 485,230 470,410 585,485 785,240 785,445
 64 | 580,260 730,405 785,290 | 540,255 520,485 590,380 785,355 | 535,330 545,470 620,225 780,230 780,370
 65 | 480,295 585,395 750,225 | 475,280 485,420 600,475 785,445 | 485,225 470,395 580,480 775,310 770,440
 66 | 530,240 755,225 770,385 | 495,445 690,250 735,485 780,365 | 505,225 475,485 580,380 635,270 780,365
 67 | 475,415 590,465 715,285 | 475,350 560,255 550,485 765,480 | 555,230 560,385 640,480 775,320 780,455
 68 | 560,295 710,225 715,355 | 480,225 550,410 600,265 785,415 | 540,280 545,405 645,480 780,235 785,370
 69 | 525,350 595,450 775,400 | 570,435 665,230 785,355 785,485 | 490,245 645,305 655,430 785,255 775,450
 70 | 505,245 630,470 765,230 | 475,430 595,240 585,485 770,390 | 485,225 570,445 635,330 780,245 780,380
 71 | 500,350 750,230 770,355 | 480,230 555,395 655,265 730,480 | 490,425 655,240 635,460 775,350 760,475
 72 | 475,275 510,400 785,270 | 485,315 605,225 645,350 780,400 | 565,230 595,360 575,485 785,235 785,380
 73 | 475,390 785,270 755,485 | 475,315 590,225 605,355 580,480 | 540,330 510,485 615,230 770,345 765,480
 74 | 480,455 555,225 770,290 | 480,260 590,360 590,485 785,360 | 490,445 550,235 575,355 640,475 785,405
 75 | 505,320 580,425 725,440 | 500,430 585,335 665,235 785,465 | 520,230 540,480 625,320 775,325 760,475
 76 | 510,255 595,345 715,325 | 470,485 545,390 660,225 780,380 | 520,420 625,300 645,480 785,245 785,390
 77 | 475,485 580,235 750,410 | 490,410 600,250 600,470 770,485 | 530,325 605,225 645,415 775,335 785,475
 78 | 500,335 480,475 700,230 | 480,305 560,445 730,475 785,355 | 475,225 470,385 615,260 650,410 785,395
 79 | 475,455 555,335 775,295 | 485,225 470,485 680,255 720,480 | 490,350 580,235 585,480 785,240 785,485
 80 | 590,420 705,290 735,440 | 480,460 565,330 650,235 780,395 | 480,455 570,235 645,480 780,245 775,415
 81 | 485,455 710,345 775,230 | 490,305 590,225 670,335 750,460 | 500,270 505,430 620,315 620,475 750,485
 82 | 575,250 630,465 780,335 | 480,375 595,250 605,425 775,395 | 535,245 650,305 630,480 780,230 780,375
 83 | 485,425 565,275 605,460 | 475,225 485,450 535,335 725,475 | 470,225 535,420 600,260 780,235 750,480
 84 | 500,330 615,460 720,315 | 480,445 565,300 610,480 780,385 | 475,225 495,375 615,265 585,470 775,405
 85 | 500,270 715,315 740,475 | 560,440 635,340 675,225 730,470 | 480,250 470,475 545,380 775,290 765,485
 86 | 495,225 470,485 770,225 | 485,225 490,480 575,375 640,270 | 470,245 485,485 575,390 780,255 780,405
 87 | 495,230 565,340 720,385 | 495,245 505,375 640,410 785,440 | 470,255 480,380 635,415 780,240 760,485
 88 | 475,355 480,485 765,225 | 525,485 645,305 720,480 785,360 | 495,225 620,260 635,415 785,240 780,390
 89 | 485,330 635,475 700,245 | 545,225 540,425 655,280 760,465 | 485,435 555,320 605,480 770,350 750,475
 90 | 470,460 535,335 760,485 | 510,375 660,245 635,415 775,400 | 470,320 565,235 660,350 780,235 780,370
 91 | 505,235 530,480 705,310 | 550,240 500,485 685,275 740,475 | 470,225 495,450 570,315 780,265 760,475
 92 | 550,290 525,480 775,225 | 470,450 635,280 720,485 785,375 | 480,225 530,375 625,260 650,410 775,320
 93 | 515,235 490,480 785,400 | 470,450 550,235 555,360 605,485 | 540,330 615,230 650,420 780,270 765,470
 94 | 520,260 730,465 775,330 | 655,355 685,225 720,485 775,375 | 485,225 480,365 570,485 780,230 785,365
 95 | 505,350 540,225 745,420 | 470,240 545,375 615,475 755,485 | 475,345 520,225 560,480 780,230 765,445
 96 | 545,225 530,465 780,230 | 575,445 640,340 685,225 770,400 | 480,435 545,225 575,345 635,465 780,320
 97 | 625,450 730,240 730,370 | 515,335 475,485 635,235 730,485 | 470,225 545,430 630,255 775,305 750,475
 98 | 470,245 585,320 710,255 | 490,305 470,425 585,225 765,390 | 510,290 570,435 630,325 780,235 785,390
 99 | 555,405 715,240 720,370 | 515,235 615,330 605,465 785,470 | 500,300 525,465 605,365 780,225 770,485
100 | 470,230 570,410 785,290 | 470,430 545,330 630,235 590,475 | 480,320 575,235 645,345 645,475 775,370
