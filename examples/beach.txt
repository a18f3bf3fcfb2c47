// Five finds in a block 16 cm wide. Warm air blows low on its left, and foam shields its right.
title: What the tide left
cell: 3 mm
room: 21 C
warm: 35 C
ice: -15 C

K: metal #e3b040 Brass key
S: shell #f0705a Starfish
M: glass #58c98b Marble
F: plastic #b98af0 Toy fish
B: bone #eadcbc Bone

picture:


                    ###########################
               #####################################
            ###########################################
          ###############################################
         ################################S################
        ################################SSS################
        ######KKKK######################SSS################
       ######KKKKKK#################SSSSSSSSSSS#############
       ######KK##KKKKKKKKKKKK########SSSSSSSSS##############
      #######KK##KKKKKKKKKKKK#########SSSSSSS################
      #######KKKKKK#####KK#KK##########SSSSS#################
      ########KKKK######KK#KK#########SSS#SSS################
      ################################SS###SS################
      #######################################################
      #######################################################%%%
      #######################################################%%%
      #######################################################%%%
      #######################################################%%%
      #######################FFFFF###FF######################%%%
>     #####################FFFFFFFFF#FF######################%%%
>     ####################FFFFFFFFFFFF#######################%%%
>     ####################FFFFFFFFFFFF#######################%%%
>     #####################FFFFFFFFF#FF######################%%%
>     ######MMM##############FFFFF###FF#######BB#######BB####%%%
>     #####MMMMM##############################BBBBBBBBBBB####%%%
>     #####MMMMM###############################BBBBBBBBB#####%%%
>     #####MMMMM##############################BBBBBBBBBBB####%%%
>     ######MMM###############################BB#######BB####%%%
>     #######################################################%%%
>     #######################################################%%%
>     #######################################################%%%
>     #######################################################%%%
>     #######################################################%%%
      #######################################################%%%
      #######################################################%%%
====================================================================
