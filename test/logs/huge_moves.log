█[2147483647C█
█[99999999999999999999999C█
ready
█▀▀▀▀▀█[C▀▄▄█[2C█▀▀▀▀▀█
█[0C███[0C█[2C██▄▄[0C█[0C███[0C█
█[C▀▀▀[C█[C█▄█▀▀[C█[C▀▀▀[C█
▀▀▀▀▀▀▀[0C▀[0C█[0C▀[0C▀▀▀▀▀▀▀
▄▀▀▀▀▀▀▀▄██▄▀▄[C▀█▄▄[C▀
▄█▄[0C▄▀▀█▀▄██▀▀▀█[0C██▀▄
[3C▀[2C▀[C██[C▀█▄██▄▄█▄[C
█▀▀▀▀▀█[0C██▀[0C█[0C▀█[0C▄▄█▄
█[C███[C█[C█▄▀[C█▀▀▄[C██[C▀
█[0C▀▀▀[0C█[0C█[3C█[2C▄▄██[2C
▀▀▀▀▀▀▀[2C▀[2C▀▀▀[C▀[C▀▀[C
