0x00000 reset
0x00006 scan_page
0x00016 read_line
0x00020 read_pixel
