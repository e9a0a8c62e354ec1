pÒCr¥9OÜ•Ü!{:–°ÔpRépÑ¶á.Ú9c/Yá™<4