.night-picker { display: flex; align-items: center; gap: 0.25rem }
select { width: auto }
