Zoë Novák
