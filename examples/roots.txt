# a is the cube root of 2 plus the square root of 3.
a = 2.\
  9919718574 6375045829 4656948784 1007175130 5671851188\
  8608137782 0916072326 9342275952 0810542749 1935036698\
  2993639745 1022368289 3689691356 1268970727 0765816363\
  7288954887 3584852730 6559542501 3855813915 4210867053
pi = 3.\
  1415926535 8979323846 2643383279 5028841971 6939937510\
  5820974944 5923078164 0628620899 8628034825 3421170679\
  8214808651 3282306647 0938446095 5058223172 5359408128\
  4811174502 8410270193 8521105559 6446229489 5493038196
