06:00:00  PAL    NOTE     Day shift, 1.5 L still water
06:00:00  PAL    RUN
06:04:31  PAL    ALARM    Axis 2 grease due
06:07:51  PAL    CLEAR    Axis 2 grease due
06:19:22  FILL   ALARM    Cap chute jam
06:20:49  LABEL  ALARM    Starved of bottles
06:22:12  PACK   ALARM    Starved of bottles
06:22:56  CONV   ALARM    No cases
06:23:09  PAL    ALARM    Infeed starved
06:23:10  PAL    STOP
06:23:12  PAL    ALARM    Layer incomplete
06:23:40  PAL    ALARM    Cycle timeout
06:23:57  FILL   ALARM    Guard door open
06:24:34  WRAP   ALARM    Waiting for load
06:25:50  FILL   CLEAR
06:26:35  PAL    CLEAR
06:26:40  PAL    RUN
06:26:59  PAL    ALARM    Infeed starved
06:27:00  PAL    STOP
06:27:25  LABEL  CLEAR
06:28:50  PACK   CLEAR
06:29:55  CONV   CLEAR
06:29:55  PAL    CLEAR
06:30:00  PAL    RUN
06:31:00  WRAP   CLEAR
06:57:36  PACK   ALARM    Carton magazine jam
06:58:23  CONV   ALARM    No cases
06:58:38  PAL    ALARM    Infeed starved
06:58:40  PAL    STOP
06:58:42  PAL    ALARM    Layer incomplete
06:59:02  LABEL  ALARM    Outfeed backed up
06:59:10  PAL    ALARM    Cycle timeout
06:59:21  PACK   ALARM    Guard door open
07:00:04  WRAP   ALARM    Waiting for load
07:00:29  FILL   ALARM    Outfeed backed up
07:01:30  PAL    CLEAR
07:01:40  PAL    RUN
07:01:54  PAL    ALARM    Infeed starved
07:01:55  PAL    STOP
07:03:40  PAL    RESTART  failed
07:05:40  PACK   CLEAR
07:06:50  CONV   CLEAR
07:06:50  LABEL  CLEAR
07:06:50  FILL   CLEAR
07:06:50  PAL    CLEAR
07:06:50  WRAP   CLEAR
07:06:55  PAL    RUN
07:29:44  WRAP   ALARM    Film break
07:30:30  LABEL  ALARM    Glue level low
07:31:17  PAL    ALARM    Discharge blocked
07:31:20  PAL    STOP
07:31:29  CONV   ALARM    Backed up
07:31:55  WRAP   ALARM    Light curtain broken
07:32:12  PACK   ALARM    Outfeed backed up
07:33:28  LABEL  ALARM    Outfeed backed up
07:34:45  FILL   ALARM    Outfeed backed up
07:35:15  PAL    CLEAR
07:35:15  CONV   CLEAR
07:35:15  PACK   CLEAR
07:35:15  LABEL  CLEAR
07:35:15  FILL   CLEAR
07:35:20  PAL    RUN
07:36:44  PAL    ALARM    Discharge blocked
07:36:45  PAL    STOP
07:36:54  CONV   ALARM    Backed up
07:37:37  PACK   ALARM    Outfeed backed up
07:38:15  WRAP   CLEAR
07:38:40  PAL    CLEAR
07:38:40  CONV   CLEAR
07:38:40  PACK   CLEAR
07:38:45  PAL    RUN
08:14:05  PAL    ALARM    Gripper vacuum low
08:14:05  PAL    STOP
08:14:05  PAL    ALARM    Case dropped
08:14:14  CONV   ALARM    Backed up
08:14:43  PAL    ALARM    Cell gate open
08:14:44  PAL    ALARM    Safety circuit open
08:14:44  PAL    ALARM    Servo power off
08:14:57  PACK   ALARM    Outfeed backed up
08:15:29  WRAP   ALARM    Waiting for load
08:16:13  LABEL  ALARM    Outfeed backed up
08:17:20  PAL    CLEAR
08:17:25  PAL    RUN
08:17:30  FILL   ALARM    Outfeed backed up
08:17:35  PAL    ALARM    Gripper vacuum low
08:17:35  PAL    STOP
08:19:10  PAL    CLEAR
08:19:10  WRAP   CLEAR
08:19:10  CONV   CLEAR
08:19:10  PACK   CLEAR
08:19:10  LABEL  CLEAR
08:19:10  FILL   CLEAR
08:19:15  PAL    RUN
09:00:20  PAL    STOP
09:00:29  CONV   ALARM    Backed up
09:01:12  PACK   ALARM    Outfeed backed up
09:01:44  WRAP   ALARM    Waiting for load
09:18:55  CONV   CLEAR
09:18:55  PACK   CLEAR
09:18:55  WRAP   CLEAR
09:19:00  PAL    RUN
09:46:26  PACK   ALARM    Carton magazine jam
09:47:13  CONV   ALARM    No cases
09:47:28  PAL    ALARM    Infeed starved
09:47:30  PAL    STOP
09:47:32  PAL    ALARM    Layer incomplete
09:47:52  LABEL  ALARM    Outfeed backed up
09:48:00  PAL    ALARM    Cycle timeout
09:48:11  PACK   ALARM    Guard door open
09:48:54  WRAP   ALARM    Waiting for load
09:49:19  FILL   ALARM    Outfeed backed up
09:52:20  PACK   CLEAR
09:53:15  CONV   CLEAR
09:53:15  LABEL  CLEAR
09:53:15  FILL   CLEAR
09:53:15  PAL    CLEAR
09:53:18  DISP   ALARM    Pallet magazine empty
09:53:30  PAL    RUN
09:53:49  PAL    ALARM    No pallet at station
09:53:50  PAL    STOP
09:53:59  CONV   ALARM    Backed up
09:54:42  PACK   ALARM    Outfeed backed up
09:55:50  DISP   NOTE     Forklift called for pallets
09:55:58  LABEL  ALARM    Outfeed backed up
09:57:15  FILL   ALARM    Outfeed backed up
10:00:45  DISP   CLEAR
10:00:45  PAL    CLEAR
10:00:45  WRAP   CLEAR
10:00:45  CONV   CLEAR
10:00:45  PACK   CLEAR
10:00:45  LABEL  CLEAR
10:00:45  FILL   CLEAR
10:00:50  PAL    RUN
10:35:00  PAL    STOP
10:35:05  PAL    NOTE     Changing over to 500 mL
10:36:00  PAL    ALARM    Cell gate open
10:36:01  PAL    ALARM    Safety circuit open
10:36:01  PAL    ALARM    Servo power off
10:36:24  WRAP   ALARM    Waiting for load
10:42:10  PAL    ALARM    Pattern not loaded
10:46:50  PAL    CLEAR
10:46:50  WRAP   CLEAR
10:47:00  PAL    RATE     3000
10:47:00  PAL    RUN
11:30:30  PAL    STOP
11:30:39  CONV   ALARM    Backed up
11:31:54  WRAP   ALARM    Waiting for load
11:58:55  CONV   CLEAR
11:58:55  WRAP   CLEAR
11:59:00  PAL    RUN
12:24:13  LABEL  ALARM    Label web break
12:25:44  PACK   ALARM    Starved of bottles
12:26:21  CONV   ALARM    Case skewed at turner
12:26:43  PAL    ALARM    Infeed starved
12:26:45  PAL    STOP
12:26:47  PAL    ALARM    Layer incomplete
12:26:57  FILL   ALARM    Outfeed backed up
12:27:05  LABEL  ALARM    Guard door open
12:27:15  PAL    ALARM    Cycle timeout
12:27:55  CONV   CLEAR
12:28:09  WRAP   ALARM    Waiting for load
12:28:55  LABEL  CLEAR
12:31:10  PACK   CLEAR
12:31:10  FILL   CLEAR
12:31:10  PAL    CLEAR
12:31:10  WRAP   CLEAR
12:31:15  PAL    RUN
13:04:11  PACK   ALARM    Carton magazine jam
13:04:58  CONV   ALARM    No cases
13:05:13  PAL    ALARM    Infeed starved
13:05:15  PAL    STOP
13:05:17  PAL    ALARM    Layer incomplete
13:05:37  LABEL  ALARM    Outfeed backed up
13:05:45  PAL    ALARM    Cycle timeout
13:05:56  PACK   ALARM    Guard door open
13:06:39  WRAP   ALARM    Waiting for load
13:07:04  FILL   ALARM    Outfeed backed up
13:09:15  PACK   CLEAR
13:10:10  CONV   CLEAR
13:10:10  LABEL  CLEAR
13:10:10  FILL   CLEAR
13:10:10  PAL    CLEAR
13:10:10  WRAP   CLEAR
13:10:15  PAL    RUN
13:37:22  WRAP   ALARM    Film break
13:38:48  PAL    ALARM    Discharge blocked
13:38:50  PAL    STOP
13:38:59  CONV   ALARM    Backed up
13:39:34  WRAP   ALARM    Light curtain broken
13:39:42  PACK   ALARM    Outfeed backed up
13:40:58  LABEL  ALARM    Outfeed backed up
13:41:20  PAL    RESTART  failed
13:42:15  FILL   ALARM    Outfeed backed up
13:42:35  WRAP   CLEAR
13:43:15  PAL    CLEAR
13:43:15  CONV   CLEAR
13:43:15  PACK   CLEAR
13:43:15  LABEL  CLEAR
13:43:15  FILL   CLEAR
13:43:20  PAL    RUN
14:00:00  PAL    NOTE     End of shift
