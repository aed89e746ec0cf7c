# x is the sum of 1 / (2^k k^3) for k = 1, 2, 3 and so on.
x = 0.\
  5372131936 0804020094 0623225594 9658266704 0249934037\
  8170689761 9307183240 8092013839 7330412359 9754396700\
  4814697467 7371153207 1039554066 1047805813 2836530073\
  5926562707 3790122413 9735952734 8915123991 6518421768
zeta3 = 1.\
  2020569031 5959428539 9738161511 4499907649 8629234049\
  8881792271 5553418382 0578631309 0186455873 6093352581\
  4619915779 5260719418 4919959986 7328321377 6396837207\
  9001614539 4178294936 0066719191 5755222424 9424396156
pi^3 = 31.\
  0062766802 9982017547 6315067101 3952022252 8856588510\
  7694144538 1038063949 1746570603 7566701032 6028861930\
  3012196157 2336622375 2016176523 3967273356 1394154425\
  3882540336 6772755766 2639675028 5320332468 6304267870
pi^2*ln2 = 6.\
  8410884638 5711654484 7479153954 0960712997 7904818791\
  3515324131 8485171172 3892276872 6705950105 8851933817\
  3745868017 3833072999 3736640717 2135940894 4794571776\
  3044797561 2779323039 0504855673 1252107093 4913935244
pi*ln2^2 = 1.\
  5093876589 2049627771 6255760762 1640197561 0985983222\
  0213375158 9301346137 9944695917 0038818515 8822512012\
  6777694179 1977150473 7568722091 3645980202 1676018495\
  2648137884 7571154644 2957353840 5132074990 5010164864
ln2^3 = 0.\
  3330246519 8892947971 8853582611 7305441561 2648534860\
  6652391211 8430238525 2460407102 3856555876 3462246058\
  9006560972 6024678795 2275854824 8881118094 3333070988\
  2323298692 9694347589 3317868490 1401879765 7089418410
