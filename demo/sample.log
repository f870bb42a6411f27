Jan  6 05:31:02 sshd[811]: Accepted publickey for ann from 10.0.0.7 port 50122
Jan  6 05:31:09 sshd[815]: Failed password for invalid user admin from 203.0.113.9 port 4101
Jan  6 05:31:11 sshd[815]: Failed password for invalid user oracle from 203.0.113.9 port 4107
Jan  6 05:31:12 sshd[815]: Connection closed by 203.0.113.9 [preauth]
Jan  6 05:32:40 kernel: eth0: link is down
Jan  6 05:32:44 kernel: eth0: link is up
Jan  6 05:33:05 sshd[902]: Accepted publickey for bo from 10.0.0.12 port 50871
Jan  6 05:33:17 sshd[907]: Failed password for invalid user test from 198.51.100.4 port 6012
Jan  6 05:33:18 sshd[907]: Connection closed by 198.51.100.4 [preauth]
Jan  6 05:33:51 sshd[913]: Failed password for invalid user admin from 198.51.100.4 port 6019
Jan  6 05:34:00 backup: wrote 412 files in 9.3s
Jan  6 05:34:26 sshd[930]: Accepted password for ann from 10.0.0.7 port 50190
