夜勤への連絡
第二ラインの点検は終了。部品{BRG-6204 ZZ}を交換しました。
1. 始業前に油圧（3.5MPa）を確認する。
2. 日報を記入する。

! 【警告】乾燥炉は200℃です。
! - 扉を開ける前に「停止」を押す。
