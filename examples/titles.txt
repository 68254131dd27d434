夜勤への連絡
点検は終了しました。
■ 生産計画
予定どおりです。
