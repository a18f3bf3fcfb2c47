// An arch under a foam cap. The tray warms one foot, and warm air cuts through the span from above.
title: The arch gives way
cell: 5 mm
warm: 45 C

C: metal #e3b040 Coin
A: wood #c98a4b Acorn
G: glass #58c98b Sea glass

picture:
                        vvvv

      %%%%%%%%%%%%%%%
      %%%%%%%%%%%%%%%
     ##################################
    ####################################
   #######A###################CCC########
   #####AAAAA################CCCCC#######
   #####AAAAA################CCCCC#######
   ######AAA#################CCCCC#######
   ######AAA##################CCC########
   #######A##########      ##############
   ################          ############
   ###############            ###########
   ##############              ##########
   #####GGG######              ##########
   ####GGGGG####                #########
   ####GGGG#####                #########
   #############                #########
   #############                #########
   #############                #########
===============================^^^^^^^^^^^==
