start
  ########        ####  ##    ####    ####  ##############
####  ####    ####      ##    ##########    ##          ##
  ##    ########  ####        ############  ##  ######  ##
  ######  ##    ##  ##  ####      ########  ##  ######  ##
  ####  ############      ####    ##    ##  ##  ######  ##
##      ##      ########  ##  ######  ####  ##          ##
      ####  ##  ##    ############    ##    ##############
  ##    ##      ##    ##  ########      ##                
        ##########  ##  ##      ####  ##  ####  ##  ##  ##
        ##  ##    ##    ##  ##  ########          ####  ##
  ##########  ########            ##  ##  ####  ####    ##
##    ##      ##  ####  ####    ########  ##  ############
                  ##      ####  ##    ####  ########  ##  
  ##    ########    ####  ##  ####    ######    ##    ##  
####    ##    ####    ########################    ########
####  ####  ####  ##  ##  ######        ####  ######  ##  
##      ##    ##    ##  ##        ##  ########      ##  ##
##  ####      ##  ##    ##  ##  ######  ##      ######  ##
  ##      ##  ##    ##              ####  ##########  ####
##  ##  ##  ######  ##  ####          ####      ##        
    ##########  ####      ####  ##          ##########  ##
                ##  ####  ##  ####      ##                
##############  ##  ##  ##  ##  ##  ##  ##  ##############
##          ##        ##############  ####  ##          ##
##  ######  ##      ####  ######        ##  ##  ######  ##
##  ######  ##  ######  ##      ##  ##  ##  ##  ######  ##
##  ######  ##    ####  ##  ##  ######  ##  ##  ######  ##
##          ##  ##  ####                    ##          ##
##############      ########      ####      ##############
done
