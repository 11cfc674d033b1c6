Reading three registers
=======================

1. Read, from master

   11 03 00 6B 00 03 76 87

   Offset  Bytes  Field     Value           Explanation
        0  11     unit      17 (0x11)       Device address
        1  03     function  3               Read holding registers
        2  00 6B  address   107 (0x006B)    First register
        4  00 03  count     3               Number of registers
        6  76 87  crc       34678 (0x8776)  crc16_modbus of unit to count

2. Registers, from device
   The device answers.

   11 03 06 AE 41 56 52 43 40 49 AD

   Offset  Bytes              Field     Value           Explanation
        0  11                 unit      17 (0x11)       echoes unit of message 1
        1  03                 function  3               echoes function of message 1
        2  06                 size      6               length of data
        3  AE 41 56 52 43 40  data      6 bytes         Two bytes for each register
        9  49 AD              crc       44361 (0xAD49)  crc16_modbus of unit to data
