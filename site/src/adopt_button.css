.setting { text-align: end }
