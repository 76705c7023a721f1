time,bridge,part,event,wind
2026-03-02T07:30:00Z,harbour,lights,on,4.2
2026-03-02T07:30:10Z,harbour,north-barrier,lowering,
2026-03-02T07:30:10Z,harbour,south-barrier,lowering,
2026-03-02T07:30:22Z,harbour,north-barrier,down,
2026-03-02T07:30:24Z,harbour,south-barrier,down,
2026-03-02T07:30:30Z,harbour,centre-lock,unlocking,
2026-03-02T07:30:38Z,harbour,centre-lock,unlocked,
2026-03-02T07:30:40Z,harbour,north-deck,raising,
2026-03-02T07:30:42Z,harbour,south-deck,raising,
2026-03-02T07:31:40Z,harbour,north-deck,up,
2026-03-02T07:31:46Z,harbour,south-deck,up,
2026-03-02T07:33:20Z,harbour,north-deck,lowering,
2026-03-02T07:33:20Z,harbour,south-deck,lowering,
2026-03-02T07:34:20Z,harbour,south-deck,down,
2026-03-02T07:34:22Z,harbour,north-deck,down,
2026-03-02T07:34:25Z,harbour,centre-lock,locking,
2026-03-02T07:34:33Z,harbour,centre-lock,locked,
2026-03-02T07:34:35Z,harbour,north-barrier,raising,
2026-03-02T07:34:35Z,harbour,south-barrier,raising,
2026-03-02T07:34:45Z,harbour,north-barrier,up,
2026-03-02T07:34:46Z,harbour,south-barrier,up,
2026-03-02T07:34:46Z,harbour,lights,off,
2026-03-02T09:00:00Z,harbour,lights,on,6.5
2026-03-02T09:00:10Z,harbour,north-barrier,lowering,
2026-03-02T09:00:10Z,harbour,south-barrier,lowering,
2026-03-02T09:00:22Z,harbour,north-barrier,down,
2026-03-02T09:00:24Z,harbour,south-barrier,down,
2026-03-02T09:00:30Z,harbour,centre-lock,unlocking,
2026-03-02T09:00:38Z,harbour,centre-lock,unlocked,
2026-03-02T09:00:40Z,harbour,north-deck,raising,
2026-03-02T09:01:10Z,harbour,north-deck,stopped,
2026-03-02T09:01:55Z,harbour,north-deck,lowering,
2026-03-02T09:02:26Z,harbour,north-deck,down,
2026-03-02T09:02:30Z,harbour,centre-lock,locking,
2026-03-02T09:02:38Z,harbour,centre-lock,locked,
2026-03-02T09:02:40Z,harbour,north-barrier,raising,
2026-03-02T09:02:40Z,harbour,south-barrier,raising,
2026-03-02T09:02:50Z,harbour,north-barrier,up,
2026-03-02T09:02:51Z,harbour,south-barrier,up,
2026-03-02T09:02:51Z,harbour,lights,off,
2026-03-02T11:15:00Z,harbour,lights,on,9.1
2026-03-02T11:15:10Z,harbour,north-barrier,lowering,
2026-03-02T11:15:10Z,harbour,south-barrier,lowering,
2026-03-02T11:15:22Z,harbour,north-barrier,down,
2026-03-02T11:15:24Z,harbour,south-barrier,down,
2026-03-02T11:15:30Z,harbour,centre-lock,unlocking,
2026-03-02T11:15:38Z,harbour,centre-lock,unlocked,
2026-03-02T11:15:40Z,harbour,north-deck,raising,
2026-03-02T11:15:42Z,harbour,south-deck,raising,
2026-03-02T11:16:40Z,harbour,north-deck,up,
2026-03-02T11:16:46Z,harbour,south-deck,up,
2026-03-02T11:18:00Z,harbour,north-deck,lowering,
2026-03-02T11:18:00Z,harbour,south-deck,lowering,
2026-03-02T11:18:25Z,harbour,north-deck,raising,
2026-03-02T11:18:25Z,harbour,south-deck,raising,
2026-03-02T11:18:52Z,harbour,north-deck,up,
2026-03-02T11:18:54Z,harbour,south-deck,up,
2026-03-02T11:20:30Z,harbour,north-deck,lowering,
2026-03-02T11:20:30Z,harbour,south-deck,lowering,
2026-03-02T11:21:30Z,harbour,south-deck,down,
2026-03-02T11:21:32Z,harbour,north-deck,down,
2026-03-02T11:21:35Z,harbour,centre-lock,locking,
2026-03-02T11:21:43Z,harbour,centre-lock,locked,
2026-03-02T11:21:45Z,harbour,north-barrier,raising,
2026-03-02T11:21:45Z,harbour,south-barrier,raising,
2026-03-02T11:21:55Z,harbour,north-barrier,up,
2026-03-02T11:21:56Z,harbour,south-barrier,up,
2026-03-02T11:21:56Z,harbour,lights,off,
